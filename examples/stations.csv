station,from,height_m,pressure_kind,temperature_sensor,humidity_sensor,pressure_sensor
harbor,2026-01-01T00:00:00Z,4,station,DHT22,DHT22,BMP180
mesa,2026-06-01T00:00:00Z,1500,sea_level,DHT22,DHT22,BMP180
ridge,2026-03-15T00:00:00Z,1480,station,BME280,BME280,BME280
