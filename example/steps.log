domain example.com ttl 86400
2027-01-02T09:00:00Z example.com publish the new key needs nothing
2027-01-05T09:00:00Z example.com retire the old key needs 22222 13 2 11507A0E2F5E69D5DFA40A62A1BD7B6EE57E6BCD85C67C9B8431B36FFF21C437
2027-01-07T12:00:00Z example.com drop the old key needs removal of 11111 13 2 CBA06B5736FAF67E54B07B561EAE94395E774C517A7D910A54369E1263CCFBD4
