depot,trade,capacity
West,plumbing,8
West,heating,
East,plumbing,8
East,electrical,5
