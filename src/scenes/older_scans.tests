// Scans from before shapes had checksums.
import server/scenarios { remove_file, run_command, write_file }
import ./helpers { finished_line, has_filled_grid, is_refusal, journal_text, printed, work_command }
import ./written_scans { two_atoms, with_older_scan }

test "an older scan's shape isn't printed if it's empty or missing" with scenarios {
  with_older_scan(7, () => {
    if each(true, false) { write_file("scan/shapes/run-1", "") }
    expect is_refusal(run_command("shape scan --at 0 0"), "scan/shapes/run-1")
    expect run_command("grid scan") == printed("angle,0,180\n0,-1.000000000,\n180,,\n")

    write_file("scan/shapes/run-1", two_atoms)
    expect run_command("shape scan --at 0 0") == printed(two_atoms)
  })
}

test "an older scan waits for a shape that's empty or missing, and then finishes" with scenarios {
  (line_count, file) = each((1, "scan/shapes/seed-0"), (3, "scan/shapes/run-1"))
  with_older_scan(line_count, () => {
    write_file(file, "")
    if each(true, false) { remove_file(file) }
    expect is_refusal(run_command(work_command), file)

    write_file(file, "-1")
    expect run_command(work_command).stdout == finished_line(4, of: 4, runs: 9)
    expect run_command("shape scan --at 180 180") == printed("-1")
    expect not journal_text().contains("checksum")  // An older worker couldn't read that.
  })
}

test "an older scan can be given a seed, and has checksums from then on" with scenarios {
  with_older_scan(7, () => {
    write_file("scan/shapes/run-1", two_atoms)
    expect run_command("amend scan --seed low 180 180").exit_code == 0
    expect run_command("shape scan --at 0 0").stdout == two_atoms
    expect has_filled_grid(run_command(work_command), 4)
    write_file("scan/shapes/run-4", "-3")
    expect is_refusal(run_command("shape scan --at 180 180"), "scan/shapes/run-4")
  })
}
