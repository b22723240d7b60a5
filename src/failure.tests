import server/scenarios { CommandResult, run_command }

// The simulated valves always meet their rating, so no command line has a faulty one.
test "a faulty valve is named, and exits with 1" with scenarios {
  (fault, message) = each(
    (calibration.Fault.no_drop, "let no drop through the beam"),
    (:out_of_range, "has a lag outside its rating"),
    (:erratic, "varies by more than its rated jitter"),
  )

  scenarios.run(
    () => exit_code_of(() => fail FaultyValve { valve: 7, fault }),
    autostart: false,
    () => {
      expect run_command("") == CommandResult {
        exit_code: 1,
        stderr: "waterfall: calibration failed: valve 7 {message}\n",
      }
    },
  )
}
