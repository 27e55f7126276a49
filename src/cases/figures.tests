// The tables for a well with one ring.
import server/scenarios { CommandResult, run_command }
import /src/main { answer_to, with_tool }

test "the README's example" with scenarios {
  expected = """
    Volumes by depth
    From   To   Hole  Casing  Material  Volume
      ft   ft     in      in             cu ft
       0   20  12.25   6.625  grout      11.59
      20  140  9.875   6.625  grout      35.10
     140  145  9.875   6.625  seal        1.47
     145  150  9.875   6.625  gravel      1.47
     150  155  9.875     4.5  gravel      2.11
     155  175  9.875     4.5  gravel      8.43  screen
     175  180  9.875     4.5  gravel      2.11
     180  182  9.875    none  gravel      1.07

    Bags to buy
    Material  Volume  Waste  With waste  Per bag  Bags
               cu ft      %       cu ft    cu ft
    gravel     15.17     10       16.69      0.5    34
    seal        1.47     10        1.61      0.7     3
    grout      46.68     20       56.02     1.18    48

    """
  with_tool(() => {
    expect run_command("farm.well") == CommandResult { stdout: expected }
  })
}

test "a metric job, from standard input" with scenarios {
  input = "units metric\nhole 0 10 250\ncasing 0 10 150\nseal 0 0.001\ngrout 0.001 10\n"
    + "bag seal 20 waste 0%\nbag grout 25 waste 12.5%\n"
  expected = """
    Volumes by depth
     From     To  Hole  Casing  Material  Volume
        m      m    mm      mm                 L
        0  0.001   250     150  seal        0.04
    0.001     10   250     150  grout     314.13

    Bags to buy
    Material  Volume  Waste  With waste  Per bag  Bags
                   L      %           L        L
    seal        0.04      0        0.04       20     1
    grout     314.13   12.5      353.40       25    15

    """
  expect answer_to(input) == CommandResult { stdout: expected }
}

test "a byte order mark, CR LF, tabs, capitals and the order of lines change no figure"
    with scenarios {
  input = "\u{feff}# Back field\r\n\r\nBAG Gravel .5 WASTE 12.5%\r\n"
    + "Gravel\t30\t42#washed\r\nScreen 32 40\r\nSEAL 0 30.0\r\nCasing 0 40 4.500\r\n"
    + "Hole 0 42 8.75\r\nbag seal .7 waste 0%\r\nUnits US"
  expected = """
    Volumes by depth
    From  To  Hole  Casing  Material  Volume
      ft  ft    in      in             cu ft
       0  30  8.75     4.5  seal        9.22
      30  32  8.75     4.5  gravel      0.62
      32  40  8.75     4.5  gravel      2.46  screen
      40  42  8.75    none  gravel      0.84

    Bags to buy
    Material  Volume  Waste  With waste  Per bag  Bags
               cu ft      %       cu ft    cu ft
    gravel      3.91   12.5        4.40      0.5     9
    seal        9.22      0        9.22      0.7    14

    """
  expect answer_to(input) == CommandResult { stdout: expected }
}
