"""Builds the large plantations that the scripts in this folder run. Each has 200 blocks."""
import datetime
import json

BLOCKS = range(200)


def date(day):
    return str(datetime.date(2027, 1, 1) + datetime.timedelta(day))


def write(path, records):
    with open(path, "w") as file:
        json.dump(records, file)


def read(path):
    with open(path) as file:
        return json.load(file)


def grid_corner(block):
    """Where a square of 200 m begins, if they're in rows of 20 with 10 m between them."""
    return block % 20 * 210, block // 20 * 210


def square(block):
    west, south = grid_corner(block)
    corners = [(0, 0), (200, 0), (200, 200), (0, 200)]
    return [[620000 + west + x, 9640000 + south + y] for x, y in corners]


def surveyed(west, south, width, height):
    """A rectangle with 800 corners, on a map that's turned by the angle of a 3-4-5 triangle."""
    steps = range(200)
    walk = ([(step, 0) for step in steps] + [(200, step) for step in steps]
            + [(200 - step, 200) for step in steps] + [(0, 200 - step) for step in steps])
    meters = [(west + x * width / 200, south + y * height / 200) for x, y in walk]
    return [[round(620000 + (4 * x - 3 * y) / 5, 2), round(9640000 + (3 * x + 4 * y) / 5, 2)]
            for x, y in meters]


def bare_map(outline):
    """Records that have nothing but the blocks, each with its outline(block)."""
    return {
        "ingredients": [], "products": [],
        "blocks": [{"id": f"B{block}", "outline": outline(block)} for block in BLOCKS],
        "treatments": [], "harvests": [], "tanks": [], "tank_log": [], "lab_tests": [], "lots": [],
        "buyers": [],
    }


def treatment(week, block, product, units, drift, weekday=0):
    return {"id": f"T{week}-{block}", "date": date(week * 7 + weekday), "product": product,
            "blocks": [f"B{block}"], "units_per_hectare": units, "drift_meters": drift}


def sprayed_map(outline, drift, harvested):
    """Each block is sprayed weekly for a year, with drift(week, block). Then one is cut, as H1."""
    return dict(
        bare_map(outline),
        ingredients=["zinc"],
        products=[{"name": "Plain", "grams_per_unit": {"zinc": 500}}],
        treatments=[treatment(week, block, "Plain", 1, drift(week, block))
                    for week in range(52) for block in BLOCKS],
        harvests=[{"id": "H1", "block": f"B{harvested}", "date": date(364)}],
    )


def plantation(weeks, ingredients, products, spray, cut_weekday, washes_per_filling, additive=None):
    """Each week, each square block gets its spray(week, block), and is then cut and washed.

    The ingredients are I0, I1 and so on, and the product P0 has I0. The harvest H3-7 is the cut of
    B7 in week 3. Any additive goes into each filling of the tank. There are no lots, tests or
    buyers yet.
    """
    records = dict(
        bare_map(square),
        ingredients=[f"I{n}" for n in range(ingredients)],
        products=[{"name": f"P{n}", "grams_per_unit": {f"I{n}": 500}} for n in range(products)],
        tanks=["Main"],
    )

    for week in range(weeks):
        for block in BLOCKS:
            name, day = f"{week}-{block}", date(week * 7 + cut_weekday(block))
            records["treatments"].append(spray(week, block))
            records["harvests"].append({"id": "H" + name, "block": f"B{block}", "date": day})

            events = []
            if block % washes_per_filling == 0:
                events.append(("F", "refill"))
                if additive:
                    events.append(("A", {"add": additive}))
            events.append(("W", {"wash": ["H" + name]}))
            records["tank_log"] += [{"id": letter + name, "date": day, "tank": "Main", "event": event}
                                    for letter, event in events]

    return records


def groups(ids, size):
    return [ids[at:at + size] for at in range(0, len(ids), size)]


def lots(packed):
    return [{"id": f"L{n}", "harvests": ids} for n, ids in enumerate(packed)]


def lots_of_two(records):
    return lots(groups([harvest["id"] for harvest in records["harvests"]], 2))
