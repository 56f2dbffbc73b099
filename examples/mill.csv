station,time,humidity_pct,temperature_c,pressure_hpa,temperature_sensor,humidity_sensor,pressure_sensor
mill,2027-01-06T12:00:00Z,50,20.0,1013.2,DHT22,DHT22,BMP180
mill,2027-01-06T13:00:00Z,62,17.5,1012.6,DHT22,DHT22,BMP180
