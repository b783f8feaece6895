site,max_length,hookups
A1,40,water power sewer
A2,30,water power
T1,0,
