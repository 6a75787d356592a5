customer,trade,postal_code,latitude,longitude,contract
Abbott,plumbing,02451,42.39,-71.25,yes
Abbott,heating,02451,42.39,-71.25,yes
Baker,plumbing,02451,42.37,-71.24,no
Chen,plumbing,02451,42.35,-71.26,no
Diaz,plumbing,02451,42.41,-71.25,no
Evans,plumbing,02472,42.36,-71.18,yes
Flores,plumbing,02472,42.37,-71.16,no
Gupta,plumbing,02472,42.36,-71.14,yes
Gupta,electrical,02472,42.36,-71.14,no
Haddad,plumbing,02145,42.39,-71.09,yes
Ito,plumbing,02145,42.39,-71.08,no
Jones,plumbing,02145,42.37,-71.09,no
Jones,heating,02145,42.37,-71.09,yes
Kim,plumbing,01906,42.46,-71.01,yes
