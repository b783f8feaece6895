id,guest,site,arrive,depart,vehicle_length,hookups,guaranteed
R1,Ann Lee,A1,2027-06-08,2027-06-13,35,power sewer,no
R2,Bo Diaz,A1,2027-06-14,2027-06-17,24,power,no
R3,Cy Park,A2,2027-06-11,2027-06-14,28,water power,yes
R4,Di Shah,A2,2027-06-15,2027-06-18,20,water,no
R5,Ed Novak,T1,2027-06-11,2027-06-13,0,,yes
R6,Flo Okoye,T1,2027-06-14,2027-06-16,0,,yes
