#!/usr/bin/env python3
# Runs the built program on awkward cells and times, and works out all of its output from README.md
# and NOTES.md. The proofs trust Stet's CSV, calendar, zones and SipHash, so this uses others.
import collections, csv, datetime, io, os, random, subprocess, zoneinfo

rng = random.Random(1)
SECOND = 10**9
EPOCH = datetime.datetime(1970, 1, 1)
PIECES = ["a", "A", "7", "0", " ", ",", '"', "\n", "\r\n", "é", "e\u0301", "語", "\\.",
          "long" * 9, "\u00a0", "\u200b", "\ufeff"]
DATES = ["0001-01-03", "1969-12-31", "1970-01-01", "2024-02-29", "2024-03-01", "9999-12-29",
         "2024-03-10", "2024-11-03"]  # The clocks change on these two in New York and Havana.
NEARBY_DATES = ["2024-03-09", "2024-03-10", "2024-03-11", "2024-11-02", "2024-11-03", "2024-11-04"]
FINAL_LABELS = ["a", " a\n", "A", "\ufeff7", ",", "語\u00a0"]
Window = collections.namedtuple("Window", "count unit observed_until default_label final_labels")
Options = collections.namedtuple("Options", "seed date_zone window ignore_case")
# `cutoff` is None if the row's cell isn't a time.
Row = collections.namedtuple("Row", "line cells cutoff")
Outcome = collections.namedtuple("Outcome", "id first last label")
HEADER = ['a "note",\nhere', " entity", "cutoff"]


def siphash(seed, data):
    mask = 2**64 - 1
    v = [seed ^ 0x736F6D6570736575, 0x646F72616E646F6D, seed ^ 0x6C7967656E657261,
         0x7465646279746573]

    def rounds(count):
        for a, b, shift in [(0, 1, 13), (2, 3, 16), (2, 1, 17), (0, 3, 21)] * count:
            v[a] = (v[a] + v[b]) & mask
            v[b] = (v[b] << shift | v[b] >> 64 - shift) & mask ^ v[a]
            if b == 1:
                v[a] = (v[a] << 32 | v[a] >> 32) & mask

    data += bytes(7 - len(data) % 8) + bytes([len(data) % 256])
    for at in range(0, len(data), 8):
        word = int.from_bytes(data[at:at + 8], "little")
        v[3] ^= word
        rounds(2)
        v[0] ^= word
    v[2] ^= 0xFF
    rounds(4)
    return v[0] ^ v[1] ^ v[2] ^ v[3]


def trim(text):
    return text.strip(" \r\n\u00a0\u200b\ufeff")


def draw_text():
    return "".join(rng.choices(PIECES, k=rng.randrange(4)))


def respell(entity):
    return "".join(rng.choice([c.lower(), c.upper()]) if c.isascii() else c for c in entity)


# In seconds since 1970.
def start_of(date, date_zone):
    midnight = datetime.datetime.combine(date, datetime.time())
    offset = zoneinfo.ZoneInfo(date_zone).utcoffset(midnight) if date_zone else datetime.timedelta()
    return (midnight - offset - EPOCH) // datetime.timedelta(seconds=1)


# Returns a time's text, and the first and the last nanosecond that it could mean.
def draw_time(dates, date_zone):
    date = datetime.date.fromisoformat(rng.choice(dates))
    start, end = start_of(date, date_zone), start_of(date + datetime.timedelta(days=1), date_zone)
    if rng.random() < 0.4:
        return date.isoformat(), start * SECOND, end * SECOND - 1
    second = rng.choice([start - 1, start, start + 43_200, end - 1, end])
    digits = rng.choice(["", "5", "000000001", "0000000009", "999999999", "9999999999999"])
    zone, minutes = rng.choice([("Z", 0), ("", 0), ("+14:00", 840), ("-0930", -570)])
    local = EPOCH + datetime.timedelta(seconds=second, minutes=minutes)
    instant = second * SECOND + int(digits.ljust(9, "0")[:9])
    return local.isoformat(rng.choice("T ")) + (digits and "." + digits) + zone, instant, instant


# Adds a row in any of the ways that CSV allows, and returns the line that it starts on.
def add_row(file, cells):
    ending = rng.choice(["\n", "\r\n"])
    file.write(ending * rng.choice([0, 0, 0, 1, 2]))
    line = file.getvalue().count("\n") + 1
    quoting = rng.choice([csv.QUOTE_MINIMAL, csv.QUOTE_ALL])
    csv.writer(file, lineterminator=ending, quoting=quoting).writerow(cells)
    return line


def write_input(path, contents):
    with open(path, "w", newline="", encoding=rng.choice(["utf-8", "utf-8-sig"])) as file:
        file.write(contents.getvalue())


# Writes both input files, and returns the rows and the outcomes that they hold.
def draw_inputs(options):
    def spell(entity):
        return respell(entity) if options.ignore_case else entity

    dates = NEARBY_DATES if options.window else DATES
    ids = [draw_text() for _ in range(300)]
    if options.ignore_case:
        ids += [entity.upper() for entity in ids if "é" in entity]

    outcomes_file, outcomes = io.StringIO(newline=""), []
    strangers = [f"{entity}.0" for entity in ids[:30]]  # These have no feature rows.
    add_row(outcomes_file, ["label", "time", "note", "entity"])
    for entity in rng.choices([entity for entity in ids if trim(entity)] + strangers, k=600):
        (text, first, last), label = draw_time(dates, options.date_zone), draw_text()
        add_row(outcomes_file, [label, text, draw_text(), spell(entity)])
        outcomes.append(Outcome(entity, first, last, label))

    features_file, rows = io.StringIO(newline=""), []
    add_row(features_file, HEADER)
    for entity in map(spell, rng.choices(ids, k=2000)):
        if rng.random() < 0.9:
            text, _, cutoff = draw_time(dates, options.date_zone)
        else:
            text, cutoff = draw_text(), None
        cells = [draw_text(), entity, text] + ["extra"] * (rng.random() < 0.05)
        rows.append(Row(add_row(features_file, cells), cells, cutoff))

    write_input("features", features_file)
    write_input("outcomes", outcomes_file)
    return rows, outcomes


# An outcome's best chance is its earliest moment after the cutoff, with the others out of the way.
def could_be_next(first, last, cutoff, own):
    moment = max(first, cutoff + 1)
    return moment <= last and all(start <= cutoff or moment <= end for start, end, _ in own)


def end_of_day(text, days_later, date_zone):
    date = datetime.date.fromisoformat(text) + datetime.timedelta(days=days_later + 1)
    return start_of(date, date_zone) * SECOND - 1


# Returns a reason, "defaulted", or None if the row is left to its next outcome.
def window_verdict(text, cutoff, own, window, date_zone):
    if window.unit == "d" and len(text) == 10:
        end = end_of_day(text, window.count, date_zone)
    else:
        end = cutoff + window.count * {"d": 86_400, "h": 3600}[window.unit] * SECOND
    if end > end_of_day(window.observed_until, 0, date_zone):
        return "window_open"
    final_labels = [trim(label) for label in window.final_labels]
    if any(label in final_labels and not cutoff < first for first, _, label in own):
        return "already_ended"
    if not any(max(first, cutoff + 1) <= min(last, end) for first, last, _ in own):
        return "defaulted"
    if not any(cutoff < first and last <= end for first, last, _ in own):
        return "outcome_on_edge"
    return None


def reason_or_label(cells, cutoff, own, window, date_zone):
    if len(cells) != 3:
        return "wrong_cell_count", None
    if not trim(cells[1]):
        return "blank_entity", None
    if cutoff is None:
        return "bad_cutoff", None
    if window and (verdict := window_verdict(cells[2], cutoff, own, window, date_zone)):
        return verdict, None
    if not own:
        return "no_outcome", None
    if not any(cutoff < first for first, _, _ in own):
        return "outcome_not_after_cutoff", None
    labels = {label for first, last, label in own if could_be_next(first, last, cutoff, own)}
    if len(labels) > 1:
        return "conflicting_labels", None
    label = labels.pop()
    return (None, label) if label else ("blank_label", None)


# Returns the rows of each file that a run should write, and the lines that it should print.
def model(rows, outcomes, options):
    def key(entity):
        spelled = trim(entity).encode()
        return spelled.lower() if options.ignore_case else spelled  # Bytes only fold A to Z.

    known = collections.defaultdict(list)
    for outcome in outcomes:
        known[key(outcome.id)].append((outcome.first, outcome.last, trim(outcome.label)))

    files = {"train": [HEADER + ["label"]], "test": [HEADER + ["label"]],
             "withheld": [["line", "entity", "cutoff", "reason"]]}
    window, defaulted, matched = options.window, 0, set()
    for line, cells, cutoff in rows:
        entity = key(cells[1])
        reason, label = reason_or_label(cells, cutoff, known[entity], window, options.date_zone)
        if reason not in ("wrong_cell_count", "blank_entity", "bad_cutoff"):
            matched.add(entity)
        if reason == "defaulted":
            reason, label, defaulted = None, window.default_label, defaulted + 1
        if reason:
            files["withheld"].append([str(line), trim(cells[1]), trim(cells[2]), reason])
        else:
            side = "test" if siphash(options.seed, entity) % 5 == 0 else "train"
            files[side].append(cells + [label])

    counts = [f"read: {len(rows)}"] + [f"{name}: {len(table) - 1}" for name, table in files.items()]
    counts += [f"  {reason}: {count}" for reason, count in sorted(reasons_in(files).items())]
    if window:
        unmatched = sum(len(own) for entity, own in known.items() if entity not in matched)
        counts += [f"defaulted: {defaulted}", f"outcomes: {len(outcomes)}",
                   f"  unmatched: {unmatched}"]
    return files, counts


def reasons_in(files):
    return collections.Counter(row[3] for row in files["withheld"][1:])


# Returns the rows of each file that the built program wrote, and the lines that it printed.
def run(options):
    folder = f"out{options.seed}"
    command = [os.environ["PROGRAM"], "features", "outcomes", "--assume-utc",
               "--seed", str(options.seed), "--out", folder]
    command += ["--date-zone", options.date_zone] if options.date_zone else []
    command += ["--ignore-id-case"] if options.ignore_case else []
    if window := options.window:
        command += ["--horizon", f"{window.count}{window.unit}", "--observed-until",
                    window.observed_until, "--default-label", window.default_label]
        command += [word for label in window.final_labels for word in ["--final-label", label]]
    printed = subprocess.run(command, check=True, timeout=60, capture_output=True, text=True).stdout

    files = {}
    for name in ["train", "test", "withheld"]:
        with open(f"{folder}/{name}.csv", newline="", encoding="utf-8") as file:
            files[name] = list(csv.reader(file, strict=True))
    return files, printed.splitlines()


# The drawn inputs are only a fair test if they reach every file, and every reason that can apply.
def check_coverage(files, options):
    for name, rows in files.items():
        assert len(rows) > 1, f"the input has no rows for {name}"
    reasons = reasons_in(files)
    assert len(reasons) == (8 if options.window else 7), f"the input gives only {sorted(reasons)}"


def compare_files(found, expected, options):
    for name, rows in expected.items():
        for found_row, row in zip(found[name], rows):
            assert found_row == row, (options, name, found_row, row)
        assert len(found[name]) == len(rows), (options, name)


def check(seed, date_zone, window=None, ignore_case=False):
    options = Options(seed, date_zone, window, ignore_case)
    rows, outcomes = draw_inputs(options)
    expected_files, expected_counts = model(rows, outcomes, options)
    check_coverage(expected_files, options)
    files, counts = run(options)
    compare_files(files, expected_files, options)
    assert counts == expected_counts, (options, counts, expected_counts)


for seed in [0, 1, 0x0123_4567_89AB_CDEF, 2**64 - 1]:
    check(seed, None)
for seed, date_zone in enumerate(["America/New_York", "America/Havana", "Asia/Tokyo"], start=2):
    check(seed, date_zone)
for seed, (date_zone, count, unit) in enumerate([
    (None, 1, "d"), ("America/New_York", 1, "d"), ("America/New_York", 24, "h"),
    ("America/Havana", 1, "d"), ("America/Havana", 238, "d"), ("Asia/Tokyo", 36, "h"),
], start=5):
    default_label, final_labels = rng.choice(["0", ' "a",\n']), rng.choices(FINAL_LABELS, k=3)
    check(seed, date_zone, Window(count, unit, "2024-11-04", default_label, final_labels))
check(11, None, ignore_case=True)
check(12, "America/New_York", Window(1, "d", "2024-11-04", "0", ["a"]), ignore_case=True)
