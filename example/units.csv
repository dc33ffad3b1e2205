name,latitude,longitude,acres,fuel_tons_per_acre,percent_burned,smoke_grams_per_kg,percent_lofted,plume_rise_feet,lit_after_minutes,burn_minutes
North pasture,39.104,-96.600,40,2.5,90,8,60,1000,0,60
Creek strip,39.098,-96.596,12,3,85,8,60,600,45,30
