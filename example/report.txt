example.com (parent TTL 86400s)
  from 2026-06-01T09:00:00Z until 2027-01-04T14:30:00Z (message 2)
    DS 11111 13 2 CBA06B5736FAF67E54B07B561EAE94395E774C517A7D910A54369E1263CCFBD4
  from 2027-01-04T14:30:00Z until 2027-01-06T10:00:00Z (message 1)
    DS 11111 13 2 CBA06B5736FAF67E54B07B561EAE94395E774C517A7D910A54369E1263CCFBD4
    DS 22222 13 2 11507A0E2F5E69D5DFA40A62A1BD7B6EE57E6BCD85C67C9B8431B36FFF21C437
  from 2027-01-06T10:00:00Z (message 4)
    DS 22222 13 2 11507A0E2F5E69D5DFA40A62A1BD7B6EE57E6BCD85C67C9B8431B36FFF21C437
  unchecked 2027-01-02T09:00:00Z publish the new key (log line 2)
  FLAGGED 2027-01-05T09:00:00Z retire the old key (log line 3)
    needs DS 22222 13 2 11507A0E2F5E69D5DFA40A62A1BD7B6EE57E6BCD85C67C9B8431B36FFF21C437
    confirmed 2027-01-04T14:30:00Z (message 1), TTL over at 2027-01-05T14:30:00Z
    taken 5h 30m too early
  ok 2027-01-07T12:00:00Z drop the old key (log line 4)
    needs removal of DS 11111 13 2 CBA06B5736FAF67E54B07B561EAE94395E774C517A7D910A54369E1263CCFBD4
    confirmed 2027-01-06T10:00:00Z (message 4), TTL over at 2027-01-07T10:00:00Z

REJECTED message 3 "DS records updated for example.org": unknown domain example.org

2 steps checked, 1 flagged, 1 notice rejected, 0 warnings
