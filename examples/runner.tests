import server/scenarios { CommandResult, run_command }

// Its 2,639 minutes at 16.50 an hour, and 21.34 of yarn, make a lowest price of 848.94.
test "the example prints its price, a discount that's given and one that's refused" with scenarios {
  printed = """
    Retail is 1562.07, and her wage is 725.73.
    At 30% off, she gets 940.90.
    At 50% off, that would cut into the weaver's wage: the largest discount is 45.65%.

    """

  scenarios.run(main, autostart: false, () => {
    expect run_command("") == CommandResult { stdout: printed }
  })
}
