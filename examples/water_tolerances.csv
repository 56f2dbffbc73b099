model,quantity,tolerance,relative_to
DHT22,humidity,2,
SHT31,temperature,0.3,
SHT31,humidity,2,water
BMP180,pressure,2.5,
