From ann@example.com Wed Jan  6 09:02:11 2027
Received: from desk by mail.example.com; Wed, 6 Jan 2027 09:02:11 +0000
Date: Wed, 6 Jan 2027 09:02:09 +0000
From: Ann Lee <ann@example.com>
Subject: Lunch

Tomato soup please

From bob@example.com Wed Jan  6 09:05:40 2027
Received: from desk by mail.example.com; Wed, 6 Jan 2027 09:05:40 +0000
Date: Wed, 6 Jan 2027 13:05:38 +0000
From: Bob Roy <bob@example.com>
Subject: Lunch
Content-Type: text/html

<p>Fish &amp; chips</p><p>Lemon tart</p>

From ann@example.com Wed Jan  6 09:10:03 2027
Received: from desk by mail.example.com; Wed, 6 Jan 2027 09:10:03 +0000
Date: Wed, 6 Jan 2027 09:10:01 +0000
From: Ann Lee <ann@example.com>
Subject: Re: Lunch

Sorry, the salad instead.

> Tomato soup please

From cai@example.com Wed Jan  6 09:41:27 2027
Received: from desk by mail.example.com; Wed, 6 Jan 2027 09:41:27 +0000
Date: Wed, 6 Jan 2027 09:41:25 +0000
From: Cai Wu <cai@example.com>
Subject: Fwd: Order form

---------- Forwarded message ---------
From: Forms <forms@example.com>

Main: Caesar salad
Dessert: creme brulee

From dee@example.com Wed Jan  6 10:12:55 2027
Received: from desk by mail.example.com; Wed, 6 Jan 2027 10:12:55 +0000
Date: Wed, 6 Jan 2027 10:12:53 +0000
From: Dee Fox <dee@example.com>
Subject: Lunch
Content-Type: application/pdf; name=order.pdf

%PDF

From ann@example.com Wed Jan  6 10:34:18 2027
Received: from desk by mail.example.com; Wed, 6 Jan 2027 10:34:18 +0000
Date: Wed, 6 Jan 2027 10:20:00 +0000
From: Ann Lee <ann@example.com>
Subject: Lunch

Fish and chips

