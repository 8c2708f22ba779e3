From survey@example.org Thu Jan  7 09:12:00 2027
Message-ID: <1@survey.example.org>
Date: Thu, 7 Jan 2027 09:12:00 +0000
Subject: ToO: young supernova

We'd like a spectrum as soon as possible.

Target: SN 2027ab
RA: 05:34:31.94
Dec: +22:00:52.2
Expires: 2027-01-09 12:00 UT

From relay@example.net Thu Jan  7 09:20:00 2027
Message-ID: <2@relay.example.net>
Date: Thu, 7 Jan 2027 09:20:00 +0000
Subject: [transients] SN2027ab

Object: SN2027ab
Coordinates (deg): 83.6331 +22.0145
Expires: in 36 hours

From ann@example.org Thu Jan  7 11:00:00 2027
Message-ID: <3@example.org>
In-Reply-To: <1@survey.example.org>
Date: Thu, 7 Jan 2027 11:00:00 +0000
Subject: Re: ToO: young supernova

It's rising fast.

Priority: high
Expires: 2027-01-08 08:00 UT

> Target: SN 2027ab
> Expires: 2027-01-09 12:00 UT

From grb@example.org Thu Jan  7 17:00:00 2027
Message-ID: <4@grb.example.org>
Date: Thu, 7 Jan 2027 17:00:00 +0000
Subject: Two afterglows

Target: GRB 270107A
RA: 12h10m05s
Dec: +10d15m00s
Expires: 12 hours

Target: GRB 270107B
RA: 25:01:10
Dec: -03:12:44
Expires: 12 hours

From bo@example.org Thu Jan  7 17:30:00 2027
Message-ID: <5@example.org>
In-Reply-To: <4@grb.example.org>
Date: Thu, 7 Jan 2027 17:30:00 +0000
Subject: Re: Two afterglows

That second position looks wrong. I'll ask.
