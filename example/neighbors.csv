postal_code,neighbor
02451,02472
02472,02145
02145,01906
