date,hour,wind_from_degrees,wind_mph,stability,mixing_height_feet
2027-04-09,9,180,6,D,1200
2027-04-09,10,185,8,C,2000
2027-04-09,11,190,10,C,3000
2027-04-09,12,195,12,C,3800
2027-04-09,13,200,12,C,4200
2027-04-09,14,205,13,C,4500
2027-04-09,15,205,12,C,4500
2027-04-09,16,200,10,D,4000
2027-04-09,17,195,8,D,2500
2027-04-09,18,190,5,E,800
2027-04-09,19,185,4,F,400
2027-04-10,9,290,5,D,900
2027-04-10,10,300,7,C,1800
2027-04-10,11,315,9,C,3000
2027-04-10,12,330,10,B,4200
2027-04-10,13,340,11,B,5000
2027-04-10,14,345,12,C,5200
2027-04-10,15,345,11,C,5000
2027-04-10,16,350,9,C,4500
2027-04-10,17,355,7,D,3000
2027-04-10,18,10,5,E,900
2027-04-10,19,20,4,F,400
2027-04-11,9,100,5,D,1000
2027-04-11,10,110,7,C,2000
2027-04-11,11,120,8,B,3200
2027-04-11,12,125,9,B,4000
2027-04-11,13,130,9,B,4400
2027-04-11,14,130,9,C,4400
2027-04-11,15,135,8,C,
