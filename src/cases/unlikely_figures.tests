// The cautions about the units line and the bags.
import server/scenarios { CommandResult }
import /src/main { answer_to, farm_text, replace_line }

test "inches under a metric units line are questioned" with scenarios {
  input = replace_line(farm_text(), "units us", "units metric")
  expected = """
    Volumes by depth
    From   To   Hole  Casing  Material  Volume
       m    m     mm      mm                 L
       0   20  12.25   6.625  grout       1.67
      20  140  9.875   6.625  grout       5.06
     140  145  9.875   6.625  seal        0.22
     145  150  9.875   6.625  gravel      0.22
     150  155  9.875     4.5  gravel      0.31
     155  175  9.875     4.5  gravel      1.22  screen
     175  180  9.875     4.5  gravel      0.31
     180  182  9.875    none  gravel      0.16

    Bags to buy
    Material  Volume  Waste  With waste  Per bag  Bags
                   L      %           L        L
    gravel      2.19     10        2.41      0.5     5
    seal        0.22     10        0.24      0.7     1
    grout       6.73     20        8.07     1.18     7

    Check before you load
      a hole diameter is under 50 mm; check the units line

    """
  expect answer_to(input) == CommandResult { stdout: expected }
}

test "a bag's weight given as its volume is questioned, if that bag is used" with scenarios {
  input = "units us\nhole 0 40 60\ncasing 0 40 36\nscreen 30 40\nseal 0 20\ngravel 20 40\n"
    + "bag grout 94 waste 20%\nbag seal 10 waste 10%\nbag gravel 50 waste 10%\n"
  expected = """
    Volumes by depth
    From  To  Hole  Casing  Material  Volume
      ft  ft    in      in             cu ft
       0  20    60      36  seal      251.33
      20  30    60      36  gravel    125.67
      30  40    60      36  gravel    125.67  screen

    Bags to buy
    Material  Volume  Waste  With waste  Per bag  Bags
               cu ft      %       cu ft    cu ft
    gravel    251.33     10      276.47       50     6
    seal      251.33     10      276.47       10    28

    Check before you load
      a bag of gravel is given as 50 cu ft; check that this is its volume, not its weight

    """
  expect answer_to(input) == CommandResult { stdout: expected }
}

test "a rest line's bag is questioned only if it fills something" with scenarios {
  input =
    "units us\nhole 0 9 8\ncasing 0 9 4\nrest seal\nbag seal 50 waste 0%\nbag grout 1 waste 0%\n"
  caution = "a bag of seal is given as 50 cu ft"
  expect answer_to(input + "grout 0 8").stdout.contains(caution)
  expect answer_to(input + "grout 0 9") == answer_to(replace_line(input, "rest seal", "grout 0 9"))
}

test "the units are questioned first, then the bags, and then the depths" with scenarios {
  input = "units us\nhole 0 10 300\nhole 10 30 250\ncasing 0 30 168.3\nscreen 24 29\n"
    + "grout 0 24\ngravel 24 30\nbag grout 33 waste 20%\nbag gravel 15 waste 10%\n"
  expected = """
    Volumes by depth
    From  To  Hole  Casing  Material   Volume
      ft  ft    in      in              cu ft
       0  10   300   168.3  grout     3363.86
      10  24   250   168.3  grout     2609.55
      24  29   250   168.3  gravel     931.99  screen
      29  30   250   168.3  gravel     186.40

    Bags to buy
    Material   Volume  Waste  With waste  Per bag  Bags
                cu ft      %       cu ft    cu ft
    gravel    1118.38     10     1230.22       15    83
    grout     5973.41     20     7168.09       33   218

    Check before you load
      a hole diameter is over 60 in; check the units line
      a bag of gravel is given as 15 cu ft; check that this is its volume, not its weight
      a bag of grout is given as 33 cu ft; check that this is its volume, not its weight
      at 24 ft, grout meets the end of a screen with nothing between

    """
  expect answer_to(input) == CommandResult { stdout: expected }
}
