// The chances of finishing within a budget.
import server/scenarios { CommandResult }
import ../main { budget_section, pairs, run, section }

test "budgets are put in order with the milestones, and none is repeated" with scenarios {
  album = """
    pack price: 1.00
    single price: 0.60
    order limit: 2
    duplicates in a pack: yes
    class all: 1-7
    slots 2: all
    owned: 1-4
    """
  expect budget_section(album, "2.20 2.19 0 2.2") == """
    Chance of finishing within a budget
      Budget  Follow the advice  Best chance  Never order
        0.00             <0.01%       <0.01%       <0.01%
        1.60             12.24%       12.24%       <0.01%
        2.19             12.24%       14.49%        5.50%
        2.20             67.35%       67.35%        5.50%
        3.20             89.34%       89.34%       17.39%
        3.60             90.64%       90.64%       17.39%
        4.20             96.52%       96.52%       31.78%
        5.60             99.00%       99.00%       45.78%
      For the best chance, order the rest as soon as the limit and your money allow.
    """
}

test "a budget's chances follow the classes and the slots" with scenarios {
  album = """
    pack price: 1.00
    single price: 1.25
    order limit: 5
    duplicates in a pack: no
    class common: 1-9
    class foil: F1-3
    slots 2: common
    slots 1: common 2, foil 1
    owned: 1-4, F2
    """
  expect budget_section(album, "7 20", "--packs 20") == """
    Chance of finishing within a budget
      Budget  Follow the advice  Best chance  Never order
        4.50              4.85%        7.20%        1.49%
        5.25              5.44%       17.99%        4.83%
        5.50             14.10%       29.48%        4.83%
        5.75             35.92%       38.89%        4.83%
        6.75             69.40%       72.30%       10.20%
        7.00             69.40%       81.69%       16.98%
        7.75             87.76%       93.77%       16.98%
        8.75             95.51%       99.17%       24.41%
       10.75             99.46%       99.99%       39.08%
       20.00            >99.99%      >99.99%       81.31%
      For the best chance, order the rest as soon as the limit and your money allow.
    """
}

test "the best chance may be to buy when the advice is to order" with scenarios {
  album = """
    pack price: 1.00
    single price: 1.50
    order limit: 10
    duplicates in a pack: no
    class all: 1-7
    slots 2: all
    owned: 1-5
    """
  expect budget_section(album, "2.50 0.99 5") == """
    Chance of finishing within a budget
      Budget  Follow the advice  Best chance  Never order
        0.99             <0.01%       <0.01%       <0.01%
        2.50             <0.01%       54.65%       20.63%
        3.00               100%         100%       37.91%
        5.00               100%         100%       65.26%
      For the best chance, order the rest as soon as the limit and your money allow.
    """
}

test "with an order limit of 0, the columns are the same" with scenarios {
  album = """
    pack price: 0.70
    single price: 0.10
    order limit: 0
    duplicates in a pack: no
    class all: 1-7
    slots 3: all
    """
  expect budget_section(album, "4") == """
    Chance of finishing within a budget
      Budget  Follow the advice  Best chance  Never order
        2.10             13.22%       13.22%       13.22%
        2.80             38.76%       38.76%       38.76%
        3.50             61.28%       61.28%       61.28%
        4.00             61.28%       61.28%       61.28%
        4.20             76.76%       76.76%       76.76%
        5.60             92.14%       92.14%       92.14%
        6.30             95.48%       95.48%       95.48%
        8.40             99.15%       99.15%       99.15%
      For the best chance, order the rest as soon as the limit and your money allow.
    """
}

test "free packs are certain to finish the album" with scenarios {
  album = """
    pack price: 0
    single price: 0.50
    order limit: 1
    duplicates in a pack: yes
    class all: 1-5
    slots 2: all
    owned: 2
    """
  expect budget_section(album, "3") == """
    Chance of finishing within a budget
      Budget  Follow the advice  Best chance  Never order
        0.00               100%         100%         100%
        3.00               100%         100%         100%
      For the best chance, order the rest as soon as the limit and your money allow.
    """
}

test "a real album's chances, up to a budget that's all but certain" with scenarios {
  set_time_limit(120s)
  album = """
    pack price: 0.90
    single price: 0.36
    order limit: 50
    duplicates in a pack: no
    class all: 1-670
    slots 5: all
    """
  expect budget_section(album, "300 900 1000000") == """
    Chance of finishing within a budget
            Budget  Follow the advice  Best chance  Never order
            297.90              1.17%        1.17%       <0.01%
            300.00              1.69%        1.69%       <0.01%
            306.00              5.12%        5.12%       <0.01%
            311.40             11.02%       11.02%       <0.01%
            319.50             26.40%       26.40%       <0.01%
            328.50             50.22%       50.22%       <0.01%
            338.40             75.13%       75.13%       <0.01%
            348.30             90.75%       90.75%       <0.01%
            353.70             95.23%       95.23%       <0.01%
            364.50             99.02%       99.02%       <0.01%
            900.00            >99.99%      >99.99%       68.73%
      1,000,000.00            >99.99%      >99.99%      >99.99%
      For the best chance, order the rest as soon as the limit and your money allow.
    """
}

test "four legends in one slot, as README.md suggests" with scenarios {
  album = """
    pack price: 1.00
    single price: 0.40
    order limit: 5
    duplicates in a pack: no
    class common: 1-30
    class legend: L1-4
    slots 4: common
    slots 1: common 95, legend 5
    owned: 1-20
    """
  expect section("Expected cost", album) == """
    Expected cost of finishing
      Plan                Packs  Singles    Cost
      Follow the advice   10.03     4.88   11.98
      Never order        166.68     0.00  166.68
    """
  expect budget_section(album, "15").contains(" 15.00             85.66%       85.66%        0.03%")
}

test "one pack can be certain to finish it, but only with no duplicates" with scenarios {
  // Whichever pair it is, the other two stickers cost 3.00.
  album = pairs.replace("1.00", "2.00")
  expect budget_section(album, "4.99").lines()[2..4].map(row => row.words().list().join(" "))
    == ["4.99 <0.01% 16.67% 16.67%", "5.00 100% 100% 16.67%"]
  expect not budget_section(album.replace(": no", ": yes"), "1000000").contains("100%")
}

test "a budget may be larger than any price, and still isn't certain" with scenarios {
  last =
    budget_section(pairs.replace("1-4", "1-5"), "1{"0".repeat(30)}.05").lines().last_items(2)[0]
  expect last.words().list().join(" ") == "1{",000".repeat(10)}.05 >99.99% >99.99% >99.99%"
}

test "a complete album has no section for budgets" with scenarios {
  expect run("album.txt --budget 5", "{pairs}\nowned: 1-4")
    == run("album.txt", "{pairs}\nowned: 1-4")
}

test "--budget takes only an amount" with scenarios {
  wrong = each("1,200", "-1", "+1", "1.005", "1e3", ".", "$5", "many", "-x", "--fractions", "")
  expect run("album.txt --budget 5 --budget {wrong}", pairs) == CommandResult {
    exit_code: 2,
    stderr: "album: --budget must be an amount such as 120 or 99.50 (see --help)\n",
  }
}

test "--help gives --budget" with scenarios {
  expect run("--help", pairs).stdout.contains("--budget AMOUNT")
}
