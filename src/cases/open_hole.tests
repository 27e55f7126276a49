// The hole below the casing, which may be left open unless gravel would fall in.
import server/scenarios { CommandResult }
import /src/main { answer_to, farm_text, replace_line }

fn farm_drilled_deeper() -> Text {
  replace_line(farm_text(), "hole 20 182 9.875", "hole 20 202 9.875")
}

test "gravel over open hole is rejected" with scenarios {
  stderr = """
    annulus: the design is rejected:
      from 182 to 202 ft, the hole is left open under gravel, which would fall in

    """
  expect answer_to(farm_drilled_deeper()) == CommandResult { exit_code: 1, stderr }
}

test "gravel down to the bottom of the deeper hole takes 57 bags" with scenarios {
  input = replace_line(farm_drilled_deeper(), "gravel 145 182", "gravel 145 202")
  expected = """
    Volumes by depth
    From   To   Hole  Casing  Material  Volume
      ft   ft     in      in             cu ft
       0   20  12.25   6.625  grout      11.59
      20  140  9.875   6.625  grout      35.10
     140  145  9.875   6.625  seal        1.47
     145  150  9.875   6.625  gravel      1.47
     150  155  9.875     4.5  gravel      2.11
     155  175  9.875     4.5  gravel      8.43  screen
     175  180  9.875     4.5  gravel      2.11
     180  202  9.875    none  gravel     11.71

    Bags to buy
    Material  Volume  Waste  With waste  Per bag  Bags
               cu ft      %       cu ft    cu ft
    gravel     25.81     10       28.39      0.5    57
    seal        1.47     10        1.61      0.7     3
    grout      46.68     20       56.02     1.18    48

    """
  expect answer_to(input) == CommandResult { stdout: expected }
}

test "a casing that stands on a ledge shuts the gravel out" with scenarios {
  input = "units us\nhole 0 100 10\nhole 100 160 6.625\ncasing 0 100 6.625\nscreen 80 95\n"
    + "grout 0 70\nseal 70 75\ngravel 75 100\n"
    + "bag grout 1.18 waste 20%\nbag seal 0.7 waste 10%\nbag gravel 0.5 waste 10%\n"
  expected = """
    Volumes by depth
    From   To   Hole  Casing  Material  Volume
      ft   ft     in      in             cu ft
       0   70     10   6.625  grout      21.43
      70   75     10   6.625  seal        1.54
      75   80     10   6.625  gravel      1.54
      80   95     10   6.625  gravel      4.60  screen
      95  100     10   6.625  gravel      1.54
     100  160  6.625    none  open           -

    Bags to buy
    Material  Volume  Waste  With waste  Per bag  Bags
               cu ft      %       cu ft    cu ft
    gravel      7.66     10        8.42      0.5    17
    seal        1.54     10        1.69      0.7     3
    grout      21.43     20       25.71     1.18    22

    Check before you load
      from 100 to 160 ft, the hole is left open; no bags allow for fill that falls in

    """
  expect answer_to(input) == CommandResult { stdout: expected }
}

test "a hole a little wider than the casing is no ledge, and is named once" with scenarios {
  input = "units metric\nhole 0 30 250\nhole 30 42 168.4\nhole 42 60 140\ncasing 0 30 168.3\n"
    + "screen 24 29\nseal 0 22\ngravel 22 30\ngrout 55.5 60\n"
    + "bag grout 33 waste 20%\nbag seal 20 waste 10%\nbag gravel 15 waste 10%\n"
  stderr = """
    annulus: the design is rejected:
      from 30 to 55.5 m, the hole is left open under gravel, which would fall in

    """
  expect answer_to(input) == CommandResult { exit_code: 1, stderr }
}

test "a bedrock well may be plugged back at the bottom" with scenarios {
  input = "units us\nhole 0 62 10\nhole 62 300 6\ncasing 0 60 6.625\n"
    + "grout 0 62\ngravel 285 300\nseal 280 285\n"
    + "bag grout 1.18 waste 20%\nbag seal 0.7 waste 10%\nbag gravel 0.5 waste 10%\n"
  expected = """
    Volumes by depth
    From   To  Hole  Casing  Material  Volume
      ft   ft    in      in             cu ft
       0   60    10   6.625  grout      18.37
      60   62    10    none  grout       1.10
      62  280     6    none  open           -
     280  285     6    none  seal        0.99
     285  300     6    none  gravel      2.95

    Bags to buy
    Material  Volume  Waste  With waste  Per bag  Bags
               cu ft      %       cu ft    cu ft
    gravel      2.95     10        3.24      0.5     7
    seal        0.99     10        1.08      0.7     2
    grout      19.46     20       23.35     1.18    20

    Check before you load
      from 62 to 280 ft, the hole is left open; no bags allow for fill that falls in

    """
  expect answer_to(input) == CommandResult { stdout: expected }
}
