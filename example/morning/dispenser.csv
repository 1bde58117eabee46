time,batch,colorant,grams
2027-01-04T06:05:00+01:00,A-101,blue,1200
2027-01-04T06:06:00+01:00,A-101,black,150
2027-01-04T06:35:00+01:00,A-102,yellow,3000
2027-01-04T06:55:00+01:00,A-101,blue,300
2027-01-04T07:25:00+01:00,A-102,yellow,800
2027-01-04T07:45:00+01:00,A-101,black,150
2027-01-04T08:05:00+01:00,A-102,black,250
2027-01-04T09:20:00+01:00,A-103,black,900
2027-01-04T09:21:00+01:00,A-103,blue,400
2027-01-04T10:05:00+01:00,A-104,blue,1200
