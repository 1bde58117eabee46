drawn,measured,batch,l,a,b
2027-01-04T06:25:00+01:00,2027-01-04T06:50:00+01:00,A-101,79.62,-3.63,-10.61
2027-01-04T06:58:00+01:00,2027-01-04T07:20:00+01:00,A-102,83.58,1.22,13.47
2027-01-04T07:15:00+01:00,2027-01-04T07:40:00+01:00,A-101,78.37,-4.48,-13.04
2027-01-04T07:50:00+01:00,2027-01-04T08:25:00+01:00,A-102,83.21,1.49,16.72
2027-01-04T08:05:00+01:00,2027-01-04T08:30:00+01:00,A-101,76.02,-4.55,-13.09
2027-01-04T08:55:00+01:00,2027-01-04T09:25:00+01:00,A-102,81.17,1.51,16.58
2027-01-04T09:40:00+01:00,2027-01-04T10:05:00+01:00,A-103,71.93,-1.05,-3.42
2027-01-04T10:25:00+01:00,2027-01-04T10:55:00+01:00,A-104,81.52,-2.43,-6.47
2027-01-04T10:30:00+01:00,2027-01-04T11:00:00+01:00,A-103,64.76,-1.13,-3.66
2027-01-04T11:20:00+01:00,2027-01-04T11:42:00+01:00,A-104,81.10,-2.74,-7.31
2027-01-04T11:25:00+01:00,2027-01-04T11:48:00+01:00,A-103,67.93,-1.07,-3.51
2027-01-04T12:08:00+01:00,2027-01-04T12:28:00+01:00,A-103,70.36,-1.02,-3.44
2027-01-04T12:45:00+01:00,2027-01-04T13:20:00+01:00,A-104,79.98,-3.57,-9.49
