model,quantity,tolerance
DHT22,temperature,0.5
DHT22,humidity,2
BME280,temperature,1.0
BME280,humidity,3
BME280,pressure,1.0
BMP180,pressure,2.5
