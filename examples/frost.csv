station,time,temperature_c,humidity_pct,pressure_hpa,temperature_sensor,humidity_sensor,pressure_sensor
ridge,2027-01-06T01:00:00Z,-10.0,70,842.6,SHT31,DHT22,BMP180
ridge,2027-01-06T02:00:00Z,-10.0,70,842.6,SHT31,SHT31,BMP180
ridge,2027-01-06T03:00:00Z,-10.0,95,842.6,SHT31,SHT31,BMP180
