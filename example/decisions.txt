# Only a thank-you.
checked "Re: p3 rev" (Ann <ann@example.com>, 2027-01-06 12:00 UTC)
