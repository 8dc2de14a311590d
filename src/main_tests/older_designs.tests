// Designs that earlier versions of the program saved open and export as they did.
import server/scenarios { read_file, run_command, write_file }
import ../main
import ./editor { export_after, points_in, press, quit, start }
import ./sample_files { flat_nose, old_design, uncentered_design, uncentered_reversed }

test "a design from before there were sizes is exported and saved as it was" with scenarios {
  scenarios.run(main.main, autostart: false, () => {
    write_file("wing.json", old_design)
    editor = start()
    press(editor, "a5\rux", "Exported 8 points and 3 cells")
    expect quit(editor) == 0
    expect (read_file("wing.json") else "").words().list().join("") == old_design
    expect (read_file("wing.su2") else "").contains("""
      0.142356806 1.983960240 4
      0.428371210 1.967898016 5
      0.666666667 3.000000000 6
      0.333333333 3.000000000 7
      """)
  })
}

test "a design from before noses were centered keeps its wing, and refuses another" with scenarios {
  scenarios.run(main.main, autostart: false, () => {
    write_file("wing.json", uncentered_design)
    write_file("wing.dat", flat_nose)
    write_file("thicker.dat", flat_nose.replace("0.06", "0.07"))
    for other in ["--naca 2412", "--outline thicker.dat"] {
      result = run_command("wing.json wing.su2 {other}")
      expect result.exit_code == 1 and result.stderr.contains("for another wing")
    }

    editor = start(each("", "--outline wing.dat"))
    points = points_in(export_after(editor, "t", "chords"))
    expect points[0] == "0.000000000 0.000000000" and points.has("1.000000000 -0.002000200")
    expect quit(editor) == 0
  })
}

test "a design from before noses were centered keeps a nose that isn't the origin" with scenarios {
  scenarios.run(main.main, autostart: false, () => {
    write_file("wing.json", uncentered_reversed)
    write_file("wing.dat", flat_nose.lines().reversed().join("\n"))
    editor = start(each("", "--outline wing.dat"))
    press(editor, "g-.1 0\r\t", "x 0  y 0.0040004")
    expect points_in(export_after(editor, "t", "chords"))[0] == "0.000000000 0.004000400"
    expect quit(editor) == 0
  })
}
