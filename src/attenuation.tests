// Rows of the recommendation's table 5, which gives the curves' values to four digits.
table Tabulated | ghz: F64 | polarization: Polarization | k: F64    | alpha: F64 {
  h1            | 1.0      | :horizontal                | 0.0000259 | 0.9691
  v1            | 1.0      | :vertical                  | 0.0000308 | 0.8592
  h6            | 6.0      | :horizontal                | 0.0007056 | 1.5900
  v6            | 6.0      | :vertical                  | 0.0004878 | 1.5728
  h10           | 10.0     | :horizontal                | 0.01217   | 1.2571
  v10           | 10.0     | :vertical                  | 0.01129   | 1.2156
  h23           | 23.0     | :horizontal                | 0.1286    | 1.0214
  v23           | 23.0     | :vertical                  | 0.1284    | 0.9630
  h38           | 38.0     | :horizontal                | 0.4001    | 0.8816
  v38           | 38.0     | :vertical                  | 0.3844    | 0.8552
  h80           | 80.0     | :horizontal                | 1.1704    | 0.7115
  v80           | 80.0     | :vertical                  | 1.1668    | 0.7021
}

test "the curves give the tabulated coefficients" {
  row = each(Tabulated.all)
  law = power_law(row.ghz, row.polarization)
  expect (law.k / row.k - 1.0).abs() < 0.002
  expect (law.alpha - row.alpha).abs() < 0.0001
}

test "at every frequency, harder rain costs more" {
  for ghz in 1..=1000 {
    for polarization in Polarization.all {
      law = power_law(F64(ghz), polarization)
      expect law.db_per_km(0.0) == 0.0
      expect 0.0 < law.db_per_km(50.0) < law.db_per_km(51.0)
    }
  }
}
