time,batch,event,mixer,kg,stir_minutes,target_l,target_a,target_b,tolerance
2027-01-04T06:00:00+01:00,A-101,load,M1,500,15,76.0,-4.5,-13.0,1
2027-01-04T06:02:00+01:00,A-101,start,,,,,,,
2027-01-04T06:30:00+01:00,A-102,load,M2,1000,20,80.5,1.5,16.5,1
2027-01-04T06:32:00+01:00,A-102,start,,,,,,,
2027-01-04T08:45:00+01:00,A-101,unload,,,,,,,
2027-01-04T09:15:00+01:00,A-103,load,M1,500,15,70.0,-1.0,-3.5,1
2027-01-04T09:17:00+01:00,A-103,start,,,,,,,
2027-01-04T09:40:00+01:00,A-102,unload,,,,,,,
2027-01-04T10:00:00+01:00,A-104,load,M2,800,15,80.0,-3.5,-9.0,1
2027-01-04T10:02:00+01:00,A-104,start,,,,,,,
