station,time,temperature_c,humidity_pct,pressure_hpa
harbor,2027-01-06T12:00:00Z,20.0,50,1013.2
mesa,2027-01-06T12:00:00Z,30.0,15,1013.2
ridge,2027-01-06T12:00:00Z,-8.4,71,1008.0
