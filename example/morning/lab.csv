drawn,measured,batch,l,a,b
2027-01-04T06:25:00+01:00,2027-01-04T06:50:00+01:00,A-101,79.62,-3.63,-10.61
2027-01-04T06:58:00+01:00,2027-01-04T07:20:00+01:00,A-102,83.58,1.22,13.47
2027-01-04T07:15:00+01:00,2027-01-04T07:40:00+01:00,A-101,78.37,-4.48,-13.04
2027-01-04T07:50:00+01:00,2027-01-04T08:25:00+01:00,A-102,83.21,1.49,16.72
2027-01-04T08:05:00+01:00,2027-01-04T08:30:00+01:00,A-101,76.02,-4.55,-13.09
2027-01-04T08:55:00+01:00,2027-01-04T09:25:00+01:00,A-102,81.17,1.51,16.58
2027-01-04T09:40:00+01:00,2027-01-04T10:05:00+01:00,A-103,71.93,-1.05,-3.42
