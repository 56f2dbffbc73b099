// A humidity sensor may report against water, by the tolerances' column relative_to.
import server/scenarios
import ./drawn { Model, SentReading, lettered_tolerances }
import ./helpers {
  input_header, noon, output, refusal, run, short_header, stations_header, water_tolerances,
}

test "a humidity is taken the way that its own sensor's model says" with scenarios {
  lines = """
    ridge,2027-01-06T01:00:00Z,-10.0,70,842.6,SHT31,SHT31,BMP180
    ridge,2027-01-06T02:00:00Z,-10.0,70,842.6,SHT31,DHT22,BMP180
    ridge,2027-01-06T03:00:00Z,-10.0,70,842.6,SHT31,BME280,BMP180
    ridge,2027-01-06T04:00:00Z,-20.0,60,842.6,DHT22,SHT31,BMP180
    """
  rows = """
    ridge,2027-01-06T01:00:00Z,-10.0,70,842.6,-12.89,0.41,-10.84,0.29,
    ridge,2027-01-06T02:00:00Z,-10.0,70,842.6,-13.96,0.43,-11.11,0.29,
    ridge,2027-01-06T03:00:00Z,-10.0,70,842.6,-13.96,0.55,-11.11,0.30,
    ridge,2027-01-06T04:00:00Z,-20.0,60,842.6,-23.24,0.55,-20.48,0.48,
    """
  expect run(input_header + lines, tolerances: water_tolerances) == output(rows)
}

test "a sensor that says water only differs below freezing" with scenarios {
  lines = """
    harbor,2027-01-06T01:00:00Z,20.0,50,1013.2,SHT31,SHT31,BMP180
    harbor,2027-01-06T02:00:00Z,0.0,60,1013.2,SHT31,SHT31,BMP180
    harbor,2027-01-06T03:00:00Z,2.0,40,1013.2,SHT31,SHT31,BMP180
    harbor,2027-01-06T04:00:00Z,-0.5,62,1013.2,SHT31,SHT31,BMP180
    harbor,2027-01-06T05:00:00Z,-10.0,0,1013.2,SHT31,SHT31,BMP180
    harbor,2027-01-06T06:00:00Z,-10.0,-1,1013.2,SHT31,SHT31,BMP180
    """
  rows = """
    harbor,2027-01-06T01:00:00Z,20.0,50,1013.2,9.27,0.65,13.84,0.37,
    harbor,2027-01-06T02:00:00Z,0.0,60,1013.2,-6.06,0.46,-2.34,0.28,
    harbor,2027-01-06T03:00:00Z,2.0,40,1013.2,-9.06,0.62,-2.02,0.27,
    harbor,2027-01-06T04:00:00Z,-0.5,62,1013.2,-6.11,0.45,-2.65,0.28,
    harbor,2027-01-06T05:00:00Z,-10.0,0,1013.2,,,-13.31,0.24,dew_point_below_range
    harbor,2027-01-06T06:00:00Z,-10.0,-1,1013.2,,,,,humidity_out_of_range
    """
  expect run(input_header + lines, tolerances: water_tolerances) == output(rows)
}

// At -10 °C, saturation over ice is 90.7 percent of that over water.
test "air that's above saturation over ice gets a flag, and no values" with scenarios {
  lines = """
    fog,{noon},-10.0,90.6,842.6,SHT31,SHT31,BMP180
    fog,{noon},-10.0,90.8,842.6,SHT31,SHT31,BMP180
    fog,{noon},-10.0,100,84.26,SHT31,SHT31,BMP180
    fog,{noon},-10.0,100.1,842.6,SHT31,SHT31,BMP180
    fog,{noon},-10.0,100,842.6,SHT31,DHT22,BMP180
    fog,{noon},-0.001,100,842.6,SHT31,SHT31,BMP180
    fog,{noon},-0.0,100,842.6,SHT31,SHT31,BMP180
    """
  rows = """
    fog,{noon},-10.0,90.6,842.6,-10.01,0.36,-10.00,0.30,
    fog,{noon},-10.0,90.8,842.6,,,,,above_ice_saturation
    fog,{noon},-10.0,100,84.26,,,,,unusual_pressure above_ice_saturation
    fog,{noon},-10.0,100.1,842.6,,,,,humidity_out_of_range
    fog,{noon},-10.0,100,842.6,-10.00,0.38,-10.00,0.31,
    fog,{noon},-0.001,100,842.6,,,,,above_ice_saturation
    fog,{noon},-0.0,100,842.6,0.00,0.41,0.00,0.32,
    """
  expect run(input_header + lines, tolerances: water_tolerances) == output(rows)
}

test "with stations, the sensor that gives the tolerance says ice or water" with scenarios {
  stations = """
    mesa,2026-06-01T00:00:00Z,1500,sea_level,DHT22,DHT22,BMP180
    mesa,2027-01-06T02:00:00Z,1500,sea_level,DHT22,SHT31,BMP180
    """
  input = """
    station,time,temperature_c,humidity_pct,pressure_hpa,humidity_sensor
    mesa,2027-01-06T00:00:00Z,-15.0,55,1013.2,
    mesa,2027-01-06T01:00:00Z,-15.0,55,1013.2,SHT31
    mesa,2027-01-06T02:00:00Z,-15.0,55,1013.2,
    mesa,2027-01-06T03:00:00Z,-15.0,55,1013.2,DHT22
    """
  rows = """
    mesa,2027-01-06T00:00:00Z,-15.0,55,1013.2,845.54,-21.32,0.61,-16.18,0.46,
    mesa,2027-01-06T01:00:00Z,-15.0,55,1013.2,845.54,-19.80,0.57,-15.95,0.46,
    mesa,2027-01-06T02:00:00Z,-15.0,55,1013.2,845.54,-19.80,0.57,-15.95,0.46,
    mesa,2027-01-06T03:00:00Z,-15.0,55,1013.2,845.54,-21.32,0.61,-16.18,0.46,
    """
  expect run(input, tolerances: water_tolerances, stations: stations_header + stations)
    == output(rows, has_stations: true)
}

test "air above saturation over ice keeps its station pressure and its other flags" with scenarios {
  stations = """
    mesa,2026-06-01T00:00:00Z,1500,sea_level,SHT31,SHT31,BMP180
    ridge,2026-03-15T00:00:00Z,1480,station,SHT31,SHT31,BMP180
    """
  lines = """
    mesa,2027-01-06T01:00:00Z,-10.0,90.6,1013.2
    mesa,2027-01-06T02:00:00Z,-10.0,90.8,1013.2
    mesa,2027-01-06T03:00:00Z,-10.0,100.1,1013.2
    mesa,2027-01-06T04:00:00Z,0.0,100,1013.2
    ridge,2027-01-06T01:00:00Z,-5.0,98,1008.0
    ridge,2027-01-06T02:00:00Z,-95.0,100,29.92
    """
  rows = """
    mesa,2027-01-06T01:00:00Z,-10.0,90.6,1013.2,845.54,-10.01,0.36,-10.00,0.30,
    mesa,2027-01-06T02:00:00Z,-10.0,90.8,1013.2,845.54,,,,,above_ice_saturation
    mesa,2027-01-06T03:00:00Z,-10.0,100.1,1013.2,,,,,,humidity_out_of_range
    mesa,2027-01-06T04:00:00Z,0.0,100,1013.2,845.54,0.00,0.41,0.00,0.32,
    ridge,2027-01-06T01:00:00Z,-5.0,98,1008.0,1008.0,,,,,unusual_for_height above_ice_saturation
    ridge,2027-01-06T02:00:00Z,-95.0,100,29.92,29.92,,,,,unusual_temperature unusual_pressure unusual_for_height above_ice_saturation
    """
  expect run(
    short_header + lines,
    tolerances: water_tolerances,
    stations: stations_header + stations,
  ) == output(rows, has_stations: true)
}

test "relative_to may be in any column, and only counts on a humidity's line" with scenarios {
  tolerances = """
    relative_to,model,quantity,tolerance
    water,DHT22,temperature,0.5
    ,DHT22,humidity,2
    ice,SHT31,temperature,0.3
     water ,SHT31,humidity,2
    n/a,BMP180,pressure,2.5
    """
  lines = """
    mill,2027-01-06T01:00:00Z,-5.0,75,990.0,DHT22,DHT22,BMP180
    mill,2027-01-06T02:00:00Z,-5.0,75,990.0,SHT31,SHT31,BMP180
    """
  rows = """
    mill,2027-01-06T01:00:00Z,-5.0,75,990.0,-8.32,0.57,-6.12,0.48,
    mill,2027-01-06T02:00:00Z,-5.0,75,990.0,-7.77,0.40,-5.95,0.29,
    """
  expect run(input_header + lines, tolerances: tolerances) == output(rows)
}

test "a bad relative_to stops the run, and so does a second such column" with scenarios {
  line = "harbor,2027-01-06T01:00:00Z,20.0,50,1013.2,DHT22,DHT22,BMP180\n"
  negative = "relative_to,model,quantity,tolerance\nsteam,SHT31,humidity,-2\n"
  twice = "model,quantity,tolerance,relative_to,relative_to\nSHT31,humidity,2,water,water\n"
  expect run(input_header + line, tolerances: water_tolerances.replace("water", "Water"))
    == refusal(`tolerances: line 5: "relative_to" isn't ice or water: Water`)
  expect run(input_header, tolerances: negative)
    == refusal(`tolerances: line 2: "tolerance" is negative`)
  expect run(input_header, tolerances: twice)
    == refusal(`tolerances: line 1: "relative_to" is in the header twice`)
}

test "the column changes only the rows below freezing whose humidity sensor says water" (
  readings: List<(SentReading, [Model; 3])>,
) with scenarios {
  var lines = ""
  for (reading, models) in readings {
    lines += "{reading.observed(reading.pressure())},{models.map(model => model.name).join(",")}\n"
  }

  without_column = lettered_tolerances.lines().map(line => line.cut_last(',').0).join("\n")
  before = run(input_header + lines, tolerances: without_column).stdout
  after = run(input_header + lines, tolerances: lettered_tolerances).stdout
  expect before.lines().size == readings.size + 1 and after.lines().size == readings.size + 1
  for index, (reading, models) in readings {
    if reading.temperature >= 0 or models[1] is not :b {
      expect after.lines()[index + 1] == before.lines()[index + 1]
    }
  }
}
