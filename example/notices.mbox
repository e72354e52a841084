From notices@registrar.example Mon Jan  4 14:30:00 2027
From: Registrar <notices@registrar.example>
Date: Mon, 4 Jan 2027 15:30:00 +0100
Subject: DS records updated for example.com
MIME-Version: 1.0
Content-Type: multipart/alternative; boundary=cut

--cut
Content-Type: text/plain; charset=utf-8
Content-Transfer-Encoding: quoted-printable

The parent zone now holds these records.

Domain: example.com
DS: 11111 13 2 CBA06B5736FAF67E54B07B561EAE94395E774C517A7D910A5=
4369E1263CCFBD4
DS: 22222 13 2 11507A0E2F5E69D5DFA40A62A1BD7B6EE57E6BCD85C67C9B8=
431B36FFF21C437
--cut
Content-Type: text/html

<p>Your DS records have been updated.</p>
--cut--

From notices@registrar.example Mon Jun  1 09:00:00 2026
From: Registrar <notices@registrar.example>
Date: Mon, 1 Jun 2026 09:00:00 +0000
Subject: DNSSEC is on for example.com

example.com. 86400 IN DS 11111 13 2 CBA06B5736FAF67E54B07B561EAE9439
    5E774C517A7D910A54369E1263CCFBD4

From notices@registrar.example Tue Jan  5 08:00:00 2027
From: Registrar <notices@registrar.example>
Date: Tue, 5 Jan 2027 08:00:00 +0000
Subject: DS records updated for example.org
Content-Type: text/html

<p>Domain: <b>example.org</b></p>
<p>DS: 33333 13 2 E87CB45C05AD389D58904EA398345C24B50F46C15D412D0F671E66B766247D39</p>

From notices@registrar.example Wed Jan  6 10:00:00 2027
From: Registrar <notices@registrar.example>
Date: Wed, 6 Jan 2027 10:00:00 +0000
Subject: DS records updated for example.com

Domain: example.com
DS: 22222 13 2 11507A0E2F5E69D5DFA40A62A1BD7B6EE57E6BCD85C67C9B8431B36FFF21C437

