#!/usr/bin/env python3
"""Takes the largest list through the built server, from a draft to the final figures, and compares
every vessel's quota with an answer that's worked out here in exact fractions."""
import datetime
import random
from decimal import Decimal
from fractions import Fraction

from built_server import invited, running_server, wait_for

TRANSFERS = 300
VESSELS, OBJECTIONS, CATCH, CAP_PERCENT = 5_000, 100, 10_000_000_000, Decimal("0.25")


def make_fleet():
    rng = random.Random(1)
    return [
        {
            "number": number,
            "name": f"Skip {number}",
            "owner": "Objector" if number <= OBJECTIONS else f"Útgerð {int(900 * rng.random() ** 2)}",
            "share": Decimal(rng.randrange(10**11 if number <= OBJECTIONS else 10**13)) / 10**7,
        }
        for number in range(1, VESSELS + 1)
    ]


def whole_kilograms(total, exact):
    """Rounds down, and gives what's left to the largest fractions. A tie goes to the first."""
    rounded = {key: int(amount) for key, amount in exact.items()}
    for key in sorted(exact, key=lambda key: rounded[key] - exact[key])[: total - sum(rounded.values())]:
        rounded[key] += 1
    return rounded


def expected_quotas(fleet):
    shares = {}
    for vessel in fleet:
        shares.setdefault(vessel["owner"], {})[vessel["number"]] = Fraction(vessel["share"])
    weights = {owner: sum(own.values()) for owner, own in shares.items()}

    # Cut everyone who is over the cap, hand the excess to those under it, and go round again.
    cap, excess, exact = int(CATCH * CAP_PERCENT / 100), CATCH, dict.fromkeys(weights, 0)
    while excess:
        under = [owner for owner in weights if exact[owner] < cap]
        rate = excess / sum(weights[owner] for owner in under)
        for owner in under:
            exact[owner] += rate * weights[owner]
        excess = sum(max(amount - cap, 0) for amount in exact.values())
        exact = {owner: min(amount, cap) for owner, amount in exact.items()}

    quotas = {}
    for owner, kg in whole_kilograms(CATCH, exact).items():
        quotas |= whole_kilograms(kg, {n: kg * share / weights[owner] for n, share in shares[owner].items()})
    return quotas


def check_figures(sheet, fleet):
    holdings = sheet["figures"]["holdings"]
    quotas = {quota["vessel"]["number"]: quota["kg"] for holding in holdings for quota in holding["quotas"]}
    assert quotas == expected_quotas(fleet)
    assert sum(holding["is_capped"] for holding in holdings) > 50


def invite_objector(office):
    owner = next(it for it in office.call("owners/all") if it["name"] == "Objector")
    return invited(office, owner["id"], "Ann")


def lodge_transfers(office, ann, list_id, fleet):
    """Ann's vessels buy from others all over the list, whose owners she answers for too."""
    sellers = fleet[OBJECTIONS::50]
    for owner in office.call("owners/all"):
        if any(seller["owner"] == owner["name"] for seller in sellers):
            office.call("representatives/add", owner_id=owner["id"], name="Ann", email="ann@example.com")
    pairs = [(buyer, seller) for buyer in fleet[:OBJECTIONS] for seller in sellers][:TRANSFERS]
    transfers = [
        {"buyer": buyer["number"], "seller": seller["number"], "amount": round(seller["share"] / 200, 7)}
        for buyer, seller in pairs
    ]
    for transfer in transfers:
        ann.call("transfers/lodge", list_id=list_id, transfer=transfer, grounds="Þ" * 4_000)
    return transfers


def uphold_transfers(office, ann, list_id):
    text = "Þ" * 4_000
    assert office.call("deciding/ended_waits", list_id=list_id) == []
    for transfer in ann.call("transfers/all", list_id=list_id):
        ann.call("transfers/answer", seen=transfer, stance="disputed", reasons=text)
    # Ann acts for both sides, so she sees what an officer's review does.
    for transfer in reversed(ann.call("transfers/all", list_id=list_id)):
        seen = {**transfer, "may_decide": True}
        office.call("deciding/decide_transfer", seen=seen, verdict="upheld", to_buyer=text, to_seller=text)
    assert len(office.call("transfers/all", list_id=list_id)) == TRANSFERS


def transferred(fleet, transfers):
    shares = {vessel["number"]: vessel["share"] for vessel in fleet}
    for transfer in transfers:
        shares[transfer["buyer"]] += transfer["amount"]
        shares[transfer["seller"]] -= transfer["amount"]
    return [{**vessel, "share": shares[vessel["number"]]} for vessel in fleet]


def run(office):
    fleet = make_fleet()
    terms = {"species": "Capelin", "year": 2027, "allowed_catch": CATCH, "cap": CAP_PERCENT}
    list_id = office.call("lists/create", terms=terms)
    office.call("vessels/add_all", list_id=list_id, entries=fleet)
    try:
        office.call("vessels/add", list_id=list_id, entry={**fleet[0], "number": VESSELS + 1})
        raise AssertionError("the list took one vessel too many")
    except RuntimeError as refusal:
        assert "A list can have up to 5,000 vessels." in str(refusal)

    ann = invite_objector(office)
    version = office.call("lists/one", id=list_id)["version"]
    deadline = datetime.datetime.now(datetime.timezone.utc) + datetime.timedelta(seconds=25)
    office.call("publishing/provisional", seen=version, deadline=deadline.isoformat(timespec="seconds"))
    corrected = [{**vessel, "share": vessel["share"] * 2 + 1} for vessel in fleet[:OBJECTIONS]]
    for vessel in corrected:
        plea = {"share": vessel["share"], "grounds": "Þ" * 4_000}
        ann.call("objections/lodge", list_id=list_id, number=vessel["number"], plea=plea)
    transfers = lodge_transfers(office, ann, list_id, fleet)
    check_figures(ann.call("lists/one", id=list_id), fleet)

    for objection in reversed(office.call("objections/all", list_id=list_id)):
        office.call("deciding/decide", seen=objection, verdict="upheld", reply="Agreed.")
    uphold_transfers(office, ann, list_id)
    wait_for("the deadline", lambda: not office.call("lists/takes_objections", id=list_id))
    upheld = [{"number": vessel["number"], "share": vessel["share"]} for vessel in corrected]
    office.call("publishing/final", seen={"list_id": list_id, "upheld": upheld, "transfers": transfers})
    sheet = ann.call("lists/one", id=list_id)
    check_figures(sheet, transferred(corrected + fleet[OBJECTIONS:], transfers))
    assert sheet["transfers"] == transfers


def check_look_alikes(office):
    """Every vessel has an owner of its own, with the longest name, and they all look alike."""
    marks = str.maketrans("01", ".-")
    names = ["Þ" * 87 + f"{i:013b}".translate(marks) for i in range(VESSELS)]
    fleet = [{"number": i + 1, "name": "Skip", "owner": name, "share": 1} for i, name in enumerate(names)]
    terms = {"species": "Ling", "year": 2027, "allowed_catch": CATCH, "cap": CAP_PERCENT}
    list_id = office.call("lists/create", terms=terms)
    for half in (fleet[: VESSELS // 2], fleet[VESSELS // 2 :]):  # An import takes about 2 MB.
        office.call("vessels/add_all", list_id=list_id, entries=half)
    sheet = office.call("lists/one", id=list_id)
    assert sheet["look_alikes"] == [names]
    deadline = datetime.datetime.now(datetime.timezone.utc) + datetime.timedelta(days=1)
    try:
        office.call("publishing/provisional", seen=sheet["version"], deadline=deadline.isoformat(timespec="seconds"))
        raise AssertionError("the list was published")
    except RuntimeError as refusal:
        assert names[-1] in str(refusal) and "look alike" in str(refusal)


def check_merge(office):
    """A duplicate has all but one vessel of three full drafts, each with the longest name."""
    fleet = [{**vessel, "name": "Þ" * 100, "owner": "Twin"} for vessel in make_fleet()]
    fleet[0]["owner"] = "Kept"
    list_ids = []
    for year in (2027, 2028, 2029):
        terms = {"species": "Tusk", "year": year, "allowed_catch": CATCH, "cap": CAP_PERCENT}
        list_ids.append(office.call("lists/create", terms=terms))
        for half in (fleet[: VESSELS // 2], fleet[VESSELS // 2 :]):
            office.call("vessels/add_all", list_id=list_ids[-1], entries=half)
    ids = {owner["name"]: owner["id"] for owner in office.call("owners/all")}
    duplicate = office.call("merging/preview", id=ids["Twin"])
    assert len(duplicate["vessels"]) == len(list_ids) * (VESSELS - 1)
    office.call("merging/merge", seen=duplicate["version"], kept={"id": ids["Kept"], "name": "Kept"})

    cap = int(CATCH * CAP_PERCENT / 100)
    total = sum(Fraction(vessel["share"]) for vessel in fleet)
    quotas = whole_kilograms(cap, {it["number"]: cap * Fraction(it["share"]) / total for it in fleet})
    for list_id in list_ids:
        [holding] = office.call("lists/one", id=list_id)["figures"]["holdings"]
        assert holding["owner"]["name"] == "Kept"
        assert {it["vessel"]["number"]: it["kg"] for it in holding["quotas"]} == quotas
    assert "Twin" not in office.call("owners/names")


with running_server() as admin:
    run(admin)
    check_look_alikes(admin)
    check_merge(admin)
