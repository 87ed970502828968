From ann@example.com Sat Jan  2 12:00:00 2027
From: Ann <ann@example.com>
Subject: pages 1-3
Date: Sat, 2 Jan 2027 12:00:00 +0000
MIME-Version: 1.0
Content-Type: multipart/mixed; boundary=part

--part
Content-Type: text/plain

Here are the first three.
--part
Content-Type: image/png
Content-Disposition: inline; filename="image001.png"
Content-Transfer-Encoding: base64

iVBORw0KGgoAAAANSUhEUgAAAAIAAAADCAAAAACcgYFdAAAADUlEQVR4nGPQ0GAAIwAEQQDxLKZ1
zgAAAABJRU5ErkJggg==
--part
Content-Type: image/png
Content-Disposition: inline; filename="image002.png"
Content-Transfer-Encoding: base64

iVBORw0KGgoAAAANSUhEUgAAAAIAAAADCAAAAACcgYFdAAAADUlEQVR4nGMICGAAIwAIeQHhq71z
5wAAAABJRU5ErkJggg==
--part
Content-Type: image/png
Content-Disposition: inline; filename="image003.png"
Content-Transfer-Encoding: base64

iVBORw0KGgoAAAANSUhEUgAAAAIAAAADCAAAAACcgYFdAAAADUlEQVR4nGOoqGAAIwAMsQLR+2vI
GgAAAABJRU5ErkJggg==
--part--

From ann@example.com Tue Jan  5 12:00:00 2027
From: Ann <ann@example.com>
Subject: p3 rev
Date: Tue, 5 Jan 2027 12:00:00 +0000
MIME-Version: 1.0
Content-Type: multipart/mixed; boundary=part

--part
Content-Type: text/plain

The sky is fixed.
--part
Content-Type: image/png
Content-Disposition: attachment; filename="NJ_03.png"
Content-Transfer-Encoding: base64

iVBORw0KGgoAAAANSUhEUgAAAAIAAAADCAAAAACcgYFdAAAADUlEQVR4nGM4cYIBjAAVIQSxxkZb
OQAAAABJRU5ErkJggg==
--part--

From ann@example.com Wed Jan  6 12:00:00 2027
From: Ann <ann@example.com>
Subject: Re: p3 rev
Date: Wed, 6 Jan 2027 12:00:00 +0000
MIME-Version: 1.0

Thanks for your patience!

