"""Replays drawn seasons, and says how far their plans are above the floor."""
import sys

from .program import expect_refusal
from .replay import replay
from .rules import closing_price
from .weekly_round import replay_again


def replay_within(title, season, widest_gap):
    """Replays the season and a weekly round. At most this share of a total may be above its floor."""
    whole = replay(season)
    rest = replay_again(season, whole, seed=0)
    for name, plan in [(title, whole), ("the rest of it", rest)]:
        print(f"{name} costs {plan.total}, and the floor is {plan.floor}")
        assert (plan.total - plan.floor) / plan.total <= widest_gap


def mend_mistakes(season):
    """Checks that each mistake in the drawn agency is refused, and mends it as its writer would."""
    agency = season.agency
    lists = [(agency["van"][key], [key]) for key in ["extra_dates", "off_dates"]
             if key in agency["van"]]
    lists += [(laundry["closed_dates"], ["closed_dates", name])
              for name, laundry in agency["laundries"].items()]
    for dates, words in lists:
        for stray in [day for day in dates if not agency["opens"] <= day <= agency["closes"]]:
            expect_refusal(season, [stray, *words])
            dates.remove(stray)
    for name, item in agency["items"].items():
        if closing_price(agency, name) is None:
            expect_refusal(season, [name, "closing_wash"])
            item["closing_wash"] = min(laundry["prices"][name]
                                       for laundry in agency["laundries"].values()
                                       if name in laundry["prices"])


def replay_many(title, count, draw_season, again=False):
    """Replays a season for each seed, and returns how far each plan is above its floor, sorted.

    With `again`, each goes through the weekly round, and it's the last plan that's measured.
    """
    gaps = []
    for seed in range(count):
        season = draw_season(seed)
        try:
            mend_mistakes(season)
            plan = replay(season)
            if again:
                plan = replay_again(season, plan, seed)
        except Exception:
            print(f"{title}: seed {seed} failed", file=sys.stderr)
            raise
        gaps.append(plan.total / plan.floor - 1 if plan.total > plan.floor else 0)
    gaps.sort()
    print(f"{title}: {count} seasons, median {gaps[count // 2]:.1%}, worst {gaps[-1]:.1%}")
    return gaps
