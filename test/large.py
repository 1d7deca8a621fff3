#!/usr/bin/env python3
# Runs the built program on half a million rows, and checks every row of its output.
# One entity has a fifth of all rows and outcomes, with long ties, so a scan for each row would hang.
import bisect, collections, csv, datetime, os, random, subprocess

COUNT = 500_000
rng = random.Random(1)
start = datetime.datetime(2026, 1, 1, tzinfo=datetime.timezone.utc)
zones = [datetime.timezone(datetime.timedelta(minutes=m)) for m in (0, -480, 330)]


def draw():
    return "busy" if rng.random() < 0.2 else f"c{rng.randrange(COUNT // 5)}", rng.randrange(50)


def spell(hour):
    return (start + datetime.timedelta(hours=hour)).astimezone(rng.choice(zones)).isoformat()


def write(path, header, rows):
    with open(path, "w", newline="") as file:
        writer = csv.writer(file)
        writer.writerow(header)
        writer.writerows(rows)


def read(path):
    with open(path, newline="") as file:
        return list(csv.DictReader(file))


rows = [draw() for _ in range(COUNT)]
outcomes = [draw() for _ in range(COUNT)]
write("features.csv", ["line", "entity", "cutoff"],
      ((n + 2, entity, spell(hour)) for n, (entity, hour) in enumerate(rows)))
# Each label says which outcome it came from.
write("outcomes.csv", ["entity", "time", "label"],
      ((entity, spell(hour), f"{entity},{hour}") for entity, hour in outcomes))

command = [os.environ["PROGRAM"], "features.csv", "outcomes.csv", "--seed", "9", "--out", "out"]
subprocess.run(command, check=True, timeout=120)
train, test, withheld = (read(f"out/{name}.csv") for name in ("train", "test", "withheld"))

train_entities, test_entities = ({row["entity"] for row in part} for part in (train, test))
assert not train_entities & test_entities
assert 0.19 < len(test_entities) / len(train_entities | test_entities) < 0.21
assert sorted(int(row["line"]) for row in train + test + withheld) == list(range(2, COUNT + 2))

hours = collections.defaultdict(list)
for entity, hour in sorted(set(outcomes)):
    hours[entity].append(hour)

for row in train + test + withheld:
    entity, cutoff = rows[int(row["line"]) - 2]
    assert row["entity"] == entity, row
    later = hours[entity][bisect.bisect_right(hours[entity], cutoff):]
    if later:
        assert row.get("label") == f"{entity},{later[0]}", row
    else:
        reason = "outcome_not_after_cutoff" if hours[entity] else "no_outcome"
        assert row.get("reason") == reason, row
