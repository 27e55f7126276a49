// The rest line: what it fills, when it's rejected, and its mistakes.
import server/scenarios { CommandResult, run_command }
import /src/main { answer_to, farm_text, replace_line, with_tool }

fn farm_with_rest() -> Text { replace_line(farm_text(), "grout 0 140", "rest grout") }

test "a rest line can stand in for the farm well's grout" with scenarios {
  with_tool(() => {
    expect run_command("-", input: farm_with_rest()) == run_command("farm.well")
  })
}

test "a rest line fills every ring, between layers too, in ordinary rows" with scenarios {
  input = """
    REST Grout # to the surface
    units us
    hole 0 30 26
    hole 30 120 17.5
    hole 120 302 12.25
    outer conductor 30 20 19.124
    outer surface 120 14 13.5
    casing 0 300 6.625
    screen 160 180
    screen 260 295
    seal 0 5 outside conductor
    grout 0 10
    seal 145 150
    gravel 150 185
    seal 185 190
    seal 240 250
    gravel 250 302
    bag grout 1.18 waste 20%
    bag seal 0.7 waste 10%
    bag gravel 0.5 waste 10%
    """
  expected = """
    Outside conductor: volumes by depth
    From  To  Hole  Casing  Material  Volume
      ft  ft    in      in             cu ft
       0   5    26      20  seal        7.53
       5  30    26      20  grout      37.64

    Outside conductor: bags to load
    Material  Volume  Waste  With waste  Per bag  Bags
               cu ft      %       cu ft    cu ft
    seal        7.53     10        8.28      0.7    12
    grout      37.64     20       45.17     1.18    39

    Outside surface: volumes by depth
    From   To    Hole  Casing  Material  Volume
      ft   ft      in      in             cu ft
       0   30  19.124      14  grout      27.78  in conductor
      30  120    17.5      14  grout      54.12

    Outside surface: bags to load
    Material  Volume  Waste  With waste  Per bag  Bags
               cu ft      %       cu ft    cu ft
    grout      81.90     20       98.27     1.18    84

    Main ring: volumes by depth
    From   To   Hole  Casing  Material  Volume
      ft   ft     in      in             cu ft
       0   10   13.5   6.625  grout       7.55  in surface
      10  120   13.5   6.625  grout      83.01  in surface
     120  145  12.25   6.625  grout      14.48
     145  150  12.25   6.625  seal        2.90
     150  160  12.25   6.625  gravel      5.80
     160  180  12.25   6.625  gravel     11.59  screen
     180  185  12.25   6.625  gravel      2.90
     185  190  12.25   6.625  seal        2.90
     190  240  12.25   6.625  grout      28.96
     240  250  12.25   6.625  seal        5.80
     250  260  12.25   6.625  gravel      5.80
     260  295  12.25   6.625  gravel     20.27  screen
     295  300  12.25   6.625  gravel      2.90
     300  302  12.25    none  gravel      1.64

    Main ring: bags to load
    Material  Volume  Waste  With waste  Per bag  Bags
               cu ft      %       cu ft    cu ft
    gravel     50.86     10       55.95      0.5   112
    seal       11.59     10       12.74      0.7    19
    grout     133.99     20      160.79     1.18   137

    Bags to buy
    Material  Bags
    gravel     112
    seal        31
    grout      260

    """
  expect answer_to(input) == CommandResult { stdout: expected }
}

test "a rest line leaves open hole open" with scenarios {
  input = """
    units metric
    hole 0 18.5 250
    hole 18.5 60 150
    casing 0 18.5 168.3
    rest seal
    bag seal 19 waste 15%
    """
  expected = """
    Volumes by depth
    From    To  Hole  Casing  Material  Volume
       m     m    mm      mm                 L
       0  18.5   250   168.3  seal      496.56
    18.5    60   150    none  open           -

    Bags to buy
    Material  Volume  Waste  With waste  Per bag  Bags
                   L      %           L        L
    seal      496.56     15      571.05       19    31

    Check before you load
      from 18.5 to 60 m, the hole is left open; no bags allow for fill that falls in

    """
  expect answer_to(input) == CommandResult { stdout: expected }
}

test "a rest line with nothing left to fill adds nothing to the report" with scenarios {
  input = """
    units us
    hole 0 20 12.25
    hole 20 182 9.875
    casing 0 150 6.625
    casing 150 180 4.5
    screen 155 175
    grout 0 145
    gravel 145 182
    rest seal
    bag grout 1.18 waste 20%
    bag seal 0.7 waste 10%
    bag gravel 0.5 waste 10%
    """
  expected = """
    Volumes by depth
    From   To   Hole  Casing  Material  Volume
      ft   ft     in      in             cu ft
       0   20  12.25   6.625  grout      11.59
      20  145  9.875   6.625  grout      36.56
     145  150  9.875   6.625  gravel      1.47
     150  155  9.875     4.5  gravel      2.11
     155  175  9.875     4.5  gravel      8.43  screen
     175  180  9.875     4.5  gravel      2.11
     180  182  9.875    none  gravel      1.07

    Bags to buy
    Material  Volume  Waste  With waste  Per bag  Bags
               cu ft      %       cu ft    cu ft
    gravel     15.17     10       16.69      0.5    34
    grout      48.15     20       57.77     1.18    49

    """
  expect answer_to(input) == CommandResult { stdout: expected }
}

test "with a rest line, overlaps and grout against a screen are still rejected" with scenarios {
  (line, changed, fault) = each(
    ("seal 140 145", "seal 140 147", "145 to 147 ft, the annulus is filled more than once"),
    ("gravel 145 182", "gravel 160 182", "155 to 160 ft, grout is against a screen"),
  )
  input = replace_line(farm_with_rest(), line, changed)
  stderr = "annulus: the design is rejected:\n  from {fault}\n"
  expect answer_to(input) == CommandResult { exit_code: 1, stderr }
}

test "rest grout is rejected at each end of a screen that the gravel leaves bare" with scenarios {
  input = """
    units us
    hole 0 50 16
    hole 50 100 10
    outer top 50 12.75 12
    casing 0 100 6
    screen 45 95
    gravel 55 90
    rest grout
    bag grout 1.18 waste 20%
    bag seal 0.7 waste 10%
    bag gravel 0.5 waste 10%
    """
  stderr = """
    annulus: the design is rejected:
      from 45 to 55 ft, grout is against a screen
      from 90 to 95 ft, grout is against a screen

    """
  expect answer_to(input) == CommandResult { exit_code: 1, stderr }
}

test "rest seal against a screen is rejected" with scenarios {
  with_rest = replace_line(farm_text(), "grout 0 140", "rest seal")
  input = replace_line(with_rest, "gravel 145 182", "gravel 145 162")
  stderr = """
    annulus: the design is rejected:
      from 162 to 175 ft, rest seal would plug a screen

    """
  expect answer_to(input) == CommandResult { exit_code: 1, stderr }
}

test "a seal line against a screen is accepted, even beside rest seal" with scenarios {
  input = """
    units us
    hole 0 100 10
    casing 0 100 6
    screen 80 100
    seal 78 82
    gravel 82 100
    rest seal
    bag grout 1.18 waste 20%
    bag seal 0.7 waste 10%
    bag gravel 0.5 waste 10%
    """
  expected = """
    Volumes by depth
    From   To  Hole  Casing  Material  Volume
      ft   ft    in      in             cu ft
       0   78    10       6  seal       27.23
      78   80    10       6  seal        0.70
      80   82    10       6  seal        0.70  screen
      82  100    10       6  gravel      6.29  screen

    Bags to buy
    Material  Volume  Waste  With waste  Per bag  Bags
               cu ft      %       cu ft    cu ft
    gravel      6.29     10        6.92      0.5    14
    seal       28.63     10       31.49      0.7    45

    Check before you load
      from 80 to 82 ft, seal is against a screen

    """
  expect answer_to(input) == CommandResult { stdout: expected }
}

test "a wrong or second rest line, or one with no bag, exits with 2" with scenarios {
  // With no layer of seal, only the rest line needs the missing bag.
  unsealed = replace_line(farm_text(), "seal 140 145", "grout 140 145")
  without_bag = replace_line(unsealed, "bag seal 0.7 waste 10%", "rest seal")
  (input, message) = each(
    (farm_text() + "rest gravel", "line 19: expected: rest seal, or rest grout"),
    (farm_with_rest() + "rest grout", "line 19: the rest line was already given"),
    (without_bag, "there's no bag line for seal"),
  )
  stderr = "annulus: {message}\n"
  expect answer_to(input) == CommandResult { exit_code: 2, stderr }
}
