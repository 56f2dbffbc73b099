// With a list of stations, a reading takes its sensors and its height from the setup in force.
import server/scenarios
import ./helpers {
  Rejection, input_header, noon, output, refusal, run, short_header, stations_header,
  usual_stations, water_tolerances,
}

test "a reading takes its sensors and its height from the stations" with scenarios {
  lines = """
    harbor,2027-01-06T12:00:00Z,20.0,50,1013.2
    mesa,2027-01-06T12:00:00Z,30.0,15,1013.2
    ridge,2027-01-06T12:00:00Z,-8.4,71,842.6
    """
  rows = """
    harbor,2027-01-06T12:00:00Z,20.0,50,1013.2,1013.2,9.27,0.75,13.84,0.50,
    mesa,2027-01-06T12:00:00Z,30.0,15,1013.2,845.54,0.57,1.89,13.58,0.62,
    ridge,2027-01-06T12:00:00Z,-8.4,71,842.6,842.6,-12.25,1.08,-9.58,0.94,
    """
  expect run(short_header + lines, stations: usual_stations) == output(rows, has_stations: true)
  expect run(short_header + lines, stations: usual_stations, arguments: "-t tolerances -s stations")
    == output(rows, has_stations: true)
}

test "a setup is in force until the next, whatever the order and the offsets" with scenarios {
  stations = """
    note,station,pressure_kind,height_m,from,pressure_sensor,humidity_sensor,temperature_sensor
    "moved, and reset",mill,sea_level,620,2027-01-06T09:00:00-05:00,BME280,BME280,DHT22
    first,mill,station,210,2026-05-01T00:00:00Z,BMP180,DHT22,DHT22

    ,weir,station,30,2027-01-06T11:30:00Z,BMP180,DHT22,BME280
    new board,mill,station,210,2027-01-06T13:00:00+01:00,BME280,BME280,BME280
    """
  lines = """
    mill,2027-01-06T14:00:00Z,17.5,62,1012.6
    mill,2027-01-06T11:59:59Z,17.5,62,987.6
    mill,2027-01-06T12:00:00Z,17.5,62,987.6
    mill,2027-01-06T15:59:59+02:00,17.5,62,987.6
    weir,2027-01-06T12:00:00Z,17.5,62,1009.0
    """
  rows = """
    mill,2027-01-06T14:00:00Z,17.5,62,1012.6,940.36,10.15,0.86,13.14,0.57,
    mill,2027-01-06T11:59:59Z,17.5,62,987.6,987.6,10.15,0.67,13.22,0.50,
    mill,2027-01-06T12:00:00Z,17.5,62,987.6,987.6,10.15,1.19,13.22,0.95,
    mill,2027-01-06T15:59:59+02:00,17.5,62,987.6,987.6,10.15,1.19,13.22,0.95,
    weir,2027-01-06T12:00:00Z,17.5,62,1009.0,1009.0,10.15,1.06,13.26,0.91,
    """
  expect run(short_header + lines, stations: stations) == output(rows, has_stations: true)
}

test "a setup can start in a leap second, or a nanosecond after midnight" with scenarios {
  stations = """
    mill,2016-01-01T00:00:00Z,210,station,DHT22,DHT22,BMP180
    mill,2016-12-31T23:59:60Z,210,sea_level,DHT22,DHT22,BMP180
    mill,2017-01-01T00:00:00.000000001Z,620,sea_level,SHT31,SHT31,BMP180
    """
  lines = """
    mill,2016-12-31T23:59:59.999999999Z,17.5,62,1002.6
    mill,2016-12-31T18:59:60-05:00,17.5,62,1002.6
    mill,2017-01-01T00:00:00Z,17.5,62,1002.6
    mill,2017-01-01T00:00:00.0000000009Z,17.5,62,1002.6
    mill,2017-01-01T00:00:00.000000001Z,17.5,62,1002.6
    """
  rows = """
    mill,2016-12-31T23:59:59.999999999Z,17.5,62,1002.6,1002.6,10.15,0.67,13.25,0.50,
    mill,2016-12-31T18:59:60-05:00,17.5,62,1002.6,977.89,10.15,0.67,13.20,0.50,
    mill,2017-01-01T00:00:00Z,17.5,62,1002.6,977.89,10.15,0.67,13.20,0.50,
    mill,2017-01-01T00:00:00.0000000009Z,17.5,62,1002.6,977.89,10.15,0.67,13.20,0.50,
    mill,2017-01-01T00:00:00.000000001Z,17.5,62,1002.6,931.07,10.15,0.56,13.12,0.36,
    """
  expect run(
    short_header + lines,
    tolerances: water_tolerances,
    stations: stations_header + stations,
  ) == output(rows, has_stations: true)
}

test "a model on the line wins, sensor by sensor" with scenarios {
  lines = """
    harbor,2027-01-06T12:00:00Z,20.0,50,1013.2
    station,time,humidity_pct,temperature_c,pressure_hpa,humidity_sensor
    harbor,2027-01-06T13:00:00Z,50,20.0,1013.2,BME280
    harbor,2027-01-06T14:00:00Z,50,20.0,1013.2,
    harbor,2027-01-06T15:00:00Z,50,20.0,1013.2,BMP180
    station,time,temperature_c,humidity_pct,pressure_hpa,temperature_sensor,humidity_sensor,pressure_sensor
    mesa,2027-01-06T12:00:00Z,30.0,15,1013.2,BME280, ,BME280
    """
  rows = """
    harbor,2027-01-06T12:00:00Z,20.0,50,1013.2,1013.2,9.27,0.75,13.84,0.50,
    harbor,2027-01-06T13:00:00Z,20.0,50,1013.2,1013.2,9.27,1.00,13.84,0.58,
    harbor,2027-01-06T14:00:00Z,20.0,50,1013.2,1013.2,9.27,0.75,13.84,0.50,
    mesa,2027-01-06T12:00:00Z,30.0,15,1013.2,845.54,0.57,2.01,13.58,0.80,
    """
  rejections: [Rejection] = [
    (6, `"humidity_sensor" has no tolerance listed for its quantity: BMP180`),
  ]

  expect run(short_header + lines, stations: usual_stations)
    == output(rows, rejections, has_stations: true)
}

test "a sensor's cell may be blank, but not garbled or cut off" with scenarios {
  start = "harbor,{noon},20.0,50,1013.2"
  lines = "{start},\u{a0},\"\",\n{start},,\u{fffd},\n{start}\n"
  rejections: [Rejection] = [
    (3, `"humidity_sensor" has a control character, or isn't UTF-8`),
    (4, `"temperature_sensor" is missing, as the line has fewer cells than the header`),
  ]

  expect run(input_header + lines, stations: usual_stations)
    == output("{start},1013.2,9.27,0.75,13.84,0.50,", rejections, has_stations: true)
}

test "a station that isn't listed is rejected, even if it names its sensors" with scenarios {
  lines = """
    Harbor,noon,20.0,50,1013.2,DHT22,DHT22,BMP180
    harbor,2027-01-06T12:00:00Z,20.0,50,1013.2,DHT22,DHT22,BMP180
    weir,2027-01-06T12:00:00Z,6.3,88,990.4,DHT22,DHT22,BMP180
    """
  rows = """
    harbor,2027-01-06T12:00:00Z,20.0,50,1013.2,1013.2,9.27,0.75,13.84,0.50,
    """
  rejections: [Rejection] = [
    (2, `"station" isn't in the stations`),
    (4, `"station" isn't in the stations`),
  ]

  expect run(input_header + lines, stations: usual_stations)
    == output(rows, rejections, has_stations: true)
}

test "a list with only a header is good, and has no reading's station" with scenarios {
  line = "harbor,2027-01-06T01:00:00Z,20.0,50,1013.2,DHT22,DHT22,BMP180\n"
  expect run(input_header + line, stations: stations_header)
    == output("", [(2, `"station" isn't in the stations`)], has_stations: true)
}

test "a reading that's too early is rejected, and so is a repeated sensor column" with scenarios {
  lines = """
    mesa,2026-06-01T01:00:00+02:00,,15,1013.2
    mesa,2026-05-31T17:00:00-07:00,30.0,15,1013.2
    station,time,temperature_c,humidity_pct,pressure_hpa,pressure_sensor,pressure_sensor
    harbor,2027-01-06T12:00:00Z,20.0,50,1013.2,BMP180,BMP180
    """
  rows = """
    mesa,2026-05-31T17:00:00-07:00,30.0,15,1013.2,845.54,0.57,1.89,13.58,0.62,
    """
  rejections: [Rejection] = [
    (2, `"time" is before the station's first setup`),
    (4, `"pressure_sensor" is in the header twice`),
    (5, `"pressure_sensor" is in the header twice`),
  ]

  expect run(short_header + lines, stations: usual_stations)
    == output(rows, rejections, has_stations: true)
}

test "with stations, two sensor columns still make a header, which is a bad one" with scenarios {
  line = "harbor,{noon},20.0,50,1013.2\n"
  input = [
    short_header,
    "humidity_sensor,humidity_sensor,pressure_sensor\n",
    line,
    short_header,
    line,
  ]
  rejections: [Rejection] = [
    (2, `"station" isn't in the header`),
    (3, `"station" isn't in the header`),
  ]
  expect run(input.join(""), stations: usual_stations) == output(
    "harbor,{noon},20.0,50,1013.2,1013.2,9.27,0.75,13.84,0.50,",
    rejections,
    has_stations: true,
  )
}

test "a pressure that doesn't suit its height is flagged" with scenarios {
  stations = usual_stations + "summit,2026-01-01T00:00:00Z,9000,sea_level,BME280,BME280,BME280"
  lines = """
    ridge,2027-01-06T12:00:00Z,-8.4,71,1008.0
    mesa,2027-01-06T12:00:00Z,30.0,15,1090
    mesa,2027-01-06T13:00:00Z,30.0,15,869.9
    summit,2027-01-06T12:00:00Z,-30.0,40,960.0
    harbor,2027-01-06T12:00:00Z,20.0,0,29.92
    ridge,2027-01-06T13:00:00Z,-7.9,103,1008.0
    mesa,2027-01-06T14:00:00Z,30.0,15,0
    """
  rows = """
    ridge,2027-01-06T12:00:00Z,-8.4,71,1008.0,1008.0,-12.25,1.08,-9.44,0.94,unusual_for_height
    mesa,2027-01-06T12:00:00Z,30.0,15,1090,909.63,0.57,1.89,14.01,0.60,
    mesa,2027-01-06T13:00:00Z,30.0,15,869.9,725.95,0.57,1.89,12.69,0.66,unusual_for_height
    summit,2027-01-06T12:00:00Z,-30.0,40,960.0,291.32,-38.50,1.15,-31.11,0.90,unusual_pressure
    harbor,2027-01-06T12:00:00Z,20.0,0,29.92,29.92,,,-23.34,5.20,unusual_pressure unusual_for_height dew_point_below_range
    ridge,2027-01-06T13:00:00Z,-7.9,103,1008.0,,,,,,humidity_out_of_range
    mesa,2027-01-06T14:00:00Z,30.0,15,0,,,,,,pressure_out_of_range
    """
  expect run(short_header + lines, stations: stations) == output(rows, has_stations: true)
}

test "the first bad line of the stations stops the run" with scenarios {
  input = "{short_header}harbor,{noon},20.0,50,1013.2\n"
  repeated = "\nmesa,2026-06-01T02:00:00+02:00,9500,sea_level,BME280,BME280,BME280\n"
  two_bad = """
    weir,2026-01-01T00:00:00Z,-500,station,DHT22,DHT22,DHT22
    mill,2026-01-01T00:00:00Z,,sea_level,DHT22,DHT22,BMP180
    """
  expect run(input, stations: usual_stations + repeated)
    == refusal(`stations: line 6: "from" is the time of another setup for this station`)
  expect run(input, stations: usual_stations + two_bad) == refusal(
    `stations: line 5: "pressure_sensor" has no tolerance listed for its quantity: DHT22`
  )
}

test "the stations are checked after the tolerances, and before the readings" with scenarios {
  expect run(arguments: "-s y -t x z") == refusal(`tolerances: "x": no such file or folder`)
  expect run(arguments: "-s y -t tolerances z") == refusal(`stations: "y": no such file or folder`)
  expect run("station,time,pressure_sensor,pressure_sensor\n", stations: usual_stations)
    == refusal(`readings: line 1: "temperature_c" isn't in the header`)
  header = input_header.replace("\n", ",pressure_sensor,humidity_sensor\n")
  expect run(header, stations: usual_stations)
    == refusal(`readings: line 1: "humidity_sensor" is in the header twice`)
}

test "a bad line of the tolerances is named, though the stations are bad too" with scenarios {
  expect run(
    "{input_header}harbor,2027-01-06T01:00:00Z,20.0,50,1013.2,DHT22,DHT22,BMP180\n",
    tolerances: "{water_tolerances}\n\nSHT31,humidity,3,steam\n",
    stations: "station\n",
    arguments: "-s stations -t tolerances",
  ) == refusal(`tolerances: line 9: "model" already has a tolerance for this quantity`)
}
