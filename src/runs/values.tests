// What a row says of its reading: its values, their uncertainties and its flags.
import server/scenarios
import ./drawn { Model }
import ./helpers { input_header, noon, output, run, short_header, usual_stations }

test "air at saturation, at freezing or out of range gets the right values and flags"
    with scenarios {
  lines = """
    harbor,2027-01-06T01:00:00Z,20.006,100,1013.2,DHT22,DHT22,BMP180
    harbor,2027-01-06T02:00:00Z,-0.004,100,1013.2,DHT22,DHT22,BMP180
    harbor,2027-01-06T03:00:00Z,5.0,35,1013.2,DHT22,DHT22,BMP180
    harbor,2027-01-06T04:00:00Z,5.0,30,1013.2,DHT22,DHT22,BMP180
    harbor,2027-01-06T05:00:00Z,0.0,100,1013.2,DHT22,DHT22,BMP180
    harbor,2027-01-06T06:00:00Z,-100.0,50,1013.2,DHT22,DHT22,BMP180
    harbor,2027-01-06T07:00:00Z,-127.0,255,0,DHT22,DHT22,BMP180
    """
  rows = """
    harbor,2027-01-06T01:00:00Z,20.006,100,1013.2,20.00,0.60,20.00,0.55,
    harbor,2027-01-06T02:00:00Z,-0.004,100,1013.2,-0.01,0.56,-0.01,0.51,
    harbor,2027-01-06T03:00:00Z,5.0,35,1013.2,-8.17,0.76,0.23,0.42,
    harbor,2027-01-06T04:00:00Z,5.0,30,1013.2,-9.92,0.85,-0.54,0.39,
    harbor,2027-01-06T05:00:00Z,0.0,100,1013.2,0.00,0.57,0.00,0.51,
    harbor,2027-01-06T06:00:00Z,-100.0,50,1013.2,,,,,unusual_temperature dew_point_below_range wet_bulb_below_range
    harbor,2027-01-06T07:00:00Z,-127.0,255,0,,,,,temperature_out_of_range humidity_out_of_range pressure_out_of_range
    """
  expect run(input_header + lines) == output(rows)
}

test "a temperature that's too extreme for weather is flagged, but still used" with scenarios {
  lines = """
    harbor,2027-01-06T00:00:00Z,99.9,99.9,999.9
    harbor,2027-01-06T01:00:00Z,60.0,10,1013.2
    harbor,2027-01-06T02:00:00Z,60.1,10,1013.2
    harbor,2027-01-06T03:00:00Z,-90.0,80,1013.2
    harbor,2027-01-06T04:00:00Z,-90.1,80,1013.2
    harbor,2027-01-06T05:00:00Z,-99.0,50,1013.2
    harbor,2027-01-06T06:00:00Z,68.0,50,1200.0
    harbor,2027-01-06T07:00:00Z,99.9,999,999.9
    harbor,2027-01-06T08:00:00Z,100.1,50,1013.2
    """
  rows = """
    harbor,2027-01-06T00:00:00Z,99.9,99.9,999.9,999.9,99.87,0.75,99.87,0.74,unusual_temperature
    harbor,2027-01-06T01:00:00Z,60.0,10,1013.2,1013.2,17.45,3.19,29.31,1.35,
    harbor,2027-01-06T02:00:00Z,60.1,10,1013.2,1013.2,17.53,3.19,29.36,1.35,unusual_temperature
    harbor,2027-01-06T03:00:00Z,-90.0,80,1013.2,1013.2,-91.21,0.51,-90.00,0.50,
    harbor,2027-01-06T04:00:00Z,-90.1,80,1013.2,1013.2,-91.31,0.51,-90.10,0.50,unusual_temperature
    harbor,2027-01-06T05:00:00Z,-99.0,50,1013.2,1013.2,,,-99.00,0.50,unusual_temperature dew_point_below_range
    harbor,2027-01-06T06:00:00Z,68.0,50,1200.0,1200.0,52.98,0.94,54.53,0.82,unusual_temperature unusual_pressure unusual_for_height
    harbor,2027-01-06T07:00:00Z,99.9,999,999.9,,,,,,humidity_out_of_range
    harbor,2027-01-06T08:00:00Z,100.1,50,1013.2,,,,,,temperature_out_of_range
    """
  expect run(short_header + lines, stations: usual_stations) == output(rows, has_stations: true)
}

type Tenths = Int where 0 <= it <= 100

fn tolerance_at(tenths: [Tenths; 9], model: Model, position: Size) -> F64 {
  F64(tenths[3 * Int(model) + position]) / 10.0
}

// How far mild air's values move for each unit of temperature, humidity and pressure. These were
// worked out by nudging each input and solving again by halving, in a separate program.
const dew_point_slopes = [0.919173, 0.296745, 0.0]
const wet_bulb_slopes = [0.822913, 0.138004, 0.002404]

test "each row's uncertainties come from the models that its own line names" (
  tenths: [Tenths; 9],
  stations: List<[Model; 3]>,
) with scenarios {
  var tolerances = "tolerance,model,quantity\n", input = copy input_header
  for position, quantity in ["temperature", "humidity", "pressure"] {
    for model in Model.all {
      tolerances += "{tolerance_at(tenths, model, position)},{model.name},{quantity}\n"
    }
  }

  for models in stations {
    input += "hill,{noon},20,50,1013.25,{models.map(model => model.name).join(",")}\n"
  }

  rows = run(input, tolerances: tolerances).stdout.lines().map(line => copy line)
  expect rows.size == stations.size + 1
  for index, models in stations {
    for (column, slopes) in [(6, dew_point_slopes), (8, wet_bulb_slopes)] {
      effects = List.filled_by(3, i => slopes[i] * tolerance_at(tenths, models[i], i))
      printed = rows[index + 1].split(',').get(column)?.to_float() else panic("that's a number")
      expect printed.is_near(effects.sum(effect => effect * effect).sqrt(), 0.00502)
    }
  }
}
