station,time,temperature_c,humidity_pct,pressure_hpa,temperature_sensor,humidity_sensor,pressure_sensor
harbor,2027-01-06T12:00:00Z,20.0,50,1013.2,DHT22,DHT22,BMP180
ridge,2027-01-06T12:00:00Z,-8.4,71,842.6,BME280,BME280,BME280
harbor,2027-01-06T13:00:00Z,19.1,,1012.8,DHT22,DHT22,BMP180
ridge,2027-01-06T13:00:00Z,-7.9,103,842.1,BME280,BME280,BME280
