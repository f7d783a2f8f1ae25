#!/usr/bin/env python3
"""Compares the built program with textbook formulas, on albums too large for the tests' model.

Each album has two classes. Its packs have no duplicates, some common stickers, and one more that's
common or foil at odds of 3 to 2.
"""
from collections import defaultdict
from decimal import Decimal
from functools import cache
from math import comb

import program
from program import budget_rows, rows_under


class Album:
    def __init__(self, common, foil, size, single_cents):
        self.common, self.foil, self.size, self.single_cents = common, foil, size, single_cents
        self.total = 5 * comb(common, size) * comb(common, size - 1) * foil

    def report(self, *options):
        """Returns the report, without the commas in its numbers."""
        text = program.album([self.common, self.foil], [f"{self.size - 1}: a", "1: a 3, b 2"],
                             single=Decimal(self.single_cents) / 100)
        return program.report_on(text, *options).replace(",", "")

    def chance_rows(self, counts):
        report = self.report(*[f"--packs={packs}" for packs in counts])
        return rows_under("Chance of completing", report)

    @cache
    def hypergeometric(self, missing, drawn):
        return [comb(missing, new) * comb(self.common - missing, drawn - new)
                for new in range(min(missing, drawn) + 1)]

    def outcomes(self, common, foil):
        """Returns the ways, out of the total, to each state that one pack can lead to."""
        after = defaultdict(int)
        for new, ways in enumerate(self.hypergeometric(common, self.size)):
            after[common - new, foil] += 3 * ways * comb(self.common, self.size - 1) * self.foil
        for new, ways in enumerate(self.hypergeometric(common, self.size - 1)):
            ways *= 2 * comb(self.common, self.size)
            after[common - new, foil] += ways * (self.foil - foil)
            if foil > 0:
                after[common - new, foil - 1] += ways * foil
        assert sum(after.values()) == self.total
        return after


def percent(ways, total):
    hundredths = (20_000 * ways + total) // (2 * total)
    if hundredths == 0:
        return "<0.01%"
    return ">99.99%" if hundredths == 10_000 else f"{Decimal(hundredths) / 100:.2f}%"


def check_chances(album, most_packs):
    """Follows every state's exact chance, one pack at a time."""
    rows = album.chance_rows(range(most_packs + 1))
    outcomes = cache(album.outcomes)
    states = {(album.common, album.foil): 1}
    for packs in range(most_packs + 1):
        expected = [str(packs), f"{packs}.00", percent(states.get((0, 0), 0), album.total**packs)]
        assert rows[packs] == expected, (rows[packs], expected)
        after = defaultdict(int)
        for state, before in states.items():
            for reached, ways in outcomes(*state).items():
                after[reached] += before * ways
        states = after


def check_first_chances(album):
    """Checks the chances where the expected shortfall falls from 11 to 9.

    The program takes a shortcut from 10 up. In an album this large, the chance reaches 0.005% just
    below that. Here it's worked out by inclusion and exclusion, with sets of up to 70 stickers.
    """
    @cache
    def avoids(common, foil):
        return Decimal(album.outcomes(common, foil)[common, foil]) / album.total

    def shortfall(packs):
        return album.common * avoids(1, 0)**packs + album.foil * avoids(0, 1)**packs

    counts = [packs for packs in range(2000) if 9 < shortfall(packs) < 11]
    printed = {int(row[0]): row[2] for row in album.chance_rows(counts)}
    for packs in counts:
        chance = sum((-1)**(c + f) * comb(album.common, c) * comb(album.foil, f) * avoids(c, f)**packs
                     for c in range(71) for f in range(min(70 - c, album.foil) + 1))
        assert 0 < chance < (-shortfall(packs)).exp(), packs
        assert printed[packs] == percent(*chance.as_integer_ratio()), (packs, chance)
    assert printed[counts[0]] == "<0.01%" and printed[counts[-1]] == "0.01%"


def table_orders(rows, common, foil):
    """Reads rows such as "up to 40  3 or more  order the rest"."""
    return any(common + foil <= int(row[2]) and foil >= (int(row[3]) if row[3].isdigit() else 0)
               for row in rows if row[0] == "up")


def check_costs(album):
    """Costs both choices in every state to 28 digits, and takes the cheaper one."""
    report = album.report()
    stop_table = rows_under("When to stop", report)
    best, never_order = {(0, 0): 0}, {(0, 0): 0}
    for state in [(c, f) for c in range(album.common + 1) for f in range(album.foil + 1)][1:]:
        after = album.outcomes(*state)
        moves = album.total - after.pop(state)

        def buy_on(costs):
            return Decimal(album.total + sum(w * costs[s] for s, w in after.items())) / moves

        buy, order = buy_on(best), Decimal(sum(state) * album.single_cents) / 100
        orders = sum(state) <= 50 and order <= buy
        assert table_orders(stop_table, *state) == orders, state
        best[state] = order if orders else buy
        never_order[state] = buy_on(never_order)

    start = (album.common, album.foil)
    costs = [row[-1] for row in rows_under("Expected cost", report)]
    assert costs == [f"{best[start]:.2f}", f"{never_order[start]:.2f}"], costs


def check_budgets(album, budget):
    """Follows every state one pack at a time, in floating point, with nothing left out."""
    report = album.report("--budget", str(budget))
    stop_table = rows_under("When to stop", report)
    rows = {int(100 * Decimal(row[0])): row[1:] for row in budget_rows(report)}

    @cache
    def steps(state):
        return [(reached, ways / album.total) for reached, ways in album.outcomes(*state).items()]

    def orders_made(orders, most_cents):
        """Returns the cost in cents and the chance of each way to finish."""
        states, made = {(album.common, album.foil): 1.0}, []
        for spent in range(0, most_cents + 1, 100):
            after = defaultdict(float)
            for state, chance in states.items():
                cost = spent + sum(state) * album.single_cents
                if orders(state, cost):
                    made.append((cost, chance))
                    continue
                for reached, step in steps(state):
                    after[reached] += chance * step
            states = after
        return made

    def within(made, cents):
        return sum(chance for cost, chance in made if cost <= cents)

    advised = orders_made(lambda state, _: table_orders(stop_table, *state), max(rows))
    alone = orders_made(lambda state, _: state == (0, 0), max(rows))
    for cents, row in rows.items():
        best = orders_made(lambda state, cost: sum(state) <= 50 and cost <= cents, cents)
        chances = [within(made, cents) for made in (advised, best, alone)]
        assert row == [percent(*chance.as_integer_ratio()) for chance in chances], (cents, row)

    least = {100 * budget}
    for milestone in 1, 5, 10, 25, 50, 75, 90, 95, 99:
        cents = next(cents for cents in rows if within(advised, cents) >= milestone / 100)
        assert within(advised, cents - 1) < milestone / 100, (milestone, cents)
        least.add(cents)
    assert list(rows) == sorted(least), rows


check_chances(Album(common=40, foil=6, size=4, single_cents=25), most_packs=160)
check_first_chances(Album(common=912, foil=68, size=7, single_cents=25))
check_costs(Album(common=912, foil=68, size=7, single_cents=401))
check_budgets(Album(common=100, foil=20, size=4, single_cents=401), budget=150)
