import server/scenarios { CommandResult, run_command }

// Its 2,627 minutes at 16.50 an hour, and 21.34 of yarn, make a lowest price of 845.19.
test "the example prints its price, a discount that's given and one that's refused" with scenarios {
  printed = """
    Retail is 1555.16, and her wage is 722.43.
    At 30% off, she gets 936.65.
    At 50% off, that would cut into the weaver's wage: the largest discount is 45.65%.

    """

  scenarios.run(main, autostart: false, () => {
    expect run_command("") == CommandResult { stdout: printed }
  })
}
