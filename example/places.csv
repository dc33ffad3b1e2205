name,limit_ug_m3,latitude,longitude,end_latitude,end_longitude
Elementary school,35,39.135,-96.585,,
Alvarez home,90,39.101,-96.632,,
Olsen home,90,39.071,-96.622,,
Care home,35,39.082,-96.520,,
Highway,250,39.060,-96.565,39.150,-96.560
