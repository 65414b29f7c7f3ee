test "the table, worked by hand" {
  var changes = Changes.between("III#", "IAF#", [:high, :high, :high, :rare])
  changes.add(Changes.between("IIIG", "IIIF", [:conflicting, :nearby, :unclear, :low]))
  levels = Levels.of(['A', 'F'], 8)
  report = Report {
    levels,
    min_count: 3,
    changes,
    read_count: 2,
    fastq_size: 1200,
    packed_size: 99,
  }

  expect report.text() == """
    support      scores   share  changed  mean drop  max drop
    rare              1   12.5%        0       0.00         0
    conflicting       1   12.5%        0       0.00         0
    nearby            1   12.5%        0       0.00         0
    unclear           1   12.5%        0       0.00         0
    3-7 reads         1   12.5%        1       1.00         1
    8-14 reads        0    0.0%        0          -         -
    15+ reads         3   37.5%        2       3.67         8
    all               8  100.0%        3       1.50         8
    limit 8, levels 32 37
    reads 2, bytes 1,200 as FASTQ and 99 packed
    """

  kept = "kept 1,234 scores, since lowering them would save under 1%"
  expect Report { ..report, spared_count: 1234 }.text()
    == report.text().replace("\nlimit", "\n{kept}\nlimit")
}

test label {
  :low, 7     => "7 reads"
  :low, 8     => none
  :medium, 10 => "10-14 reads"
  :medium, 15 => none
  :high, 15   => "15+ reads"
}
