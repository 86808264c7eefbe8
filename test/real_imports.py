#!/usr/bin/env python3
"""Imports files into the built server. Random models, and the largest ones, get the verdicts that
they get when they're submitted alone. The largest files are imported, or refused."""
import concurrent.futures
import sys
import time

sys.dont_write_bytecode = True
from harness import make_exons, new_project, random_bases, rng, server, sign_in

MAX_FILE = 20_000_000


def cds_line(exon, attributes):
    phase = -exon["phase"] % 3  # The bases to skip before the next codon begins.
    return f"chr1\t.\tCDS\t{exon['start']}\t{exon['end']}\t.\t{exon['strand']}\t{phase}\t{attributes}\n"


def cds_lines(models):
    """Each model's transcript is its index. The lines are in no order."""
    lines = [cds_line(exon, f"Parent={i}") for i, exons in enumerate(models) for exon in exons]
    rng.shuffle(lines)
    return lines


def send_file(project, text, query="version=1"):
    return admin.call("POST", f"{project}/imports?{query}", text)


def compare_with_submissions(project, models):
    """Submits each model alone, imports them all, and returns the kinds of error that they had."""
    named = {"gene": "Ppd1", "reference": "chr1", "version": 1}
    submitted = [admin.succeed("POST", f"{project}/models", named | {"exons": e}) for e in models]
    lines = cds_lines(models)
    _, reply = send_file(project, "".join(lines))
    order = dict.fromkeys(line.split("=")[1].strip() for line in lines)
    assert [model["transcript"] for model in reply["models"]] == list(order)
    assert all(a["id"] < b["id"] for a, b in zip(reply["models"], reply["models"][1:]))
    for model in reply["models"]:
        alone = submitted[int(model["transcript"])]
        stored = admin.succeed("GET", f"/models/{model['id']}")
        assert stored["exons"] == alone["exons"]
        for field in "status", "rejection":
            assert model.get(field) == stored.get(field) == alone.get(field), (model, alone)
        if why := model.get("rejection"):
            blamed = alone["exons"][why["exon"] - 1]
            assert lines[model["line"] - 1] == cds_line(blamed, f"Parent={model['transcript']}")
    return {model.get("rejection", {}).get("kind") for model in reply["models"]}


def import_largest(project):
    """Sends a file that's at all four limits, twice at once."""
    models = [make_exons(1 + 300 * i, [200] * 20, rng.choice("+-")) for i in range(5_000)]
    largest = "".join(cds_lines(models)).ljust(MAX_FILE, "#")
    assert send_file(project, largest + "#")[0] == 413
    with concurrent.futures.ThreadPoolExecutor() as pool:
        (_, one), (_, other) = pool.map(lambda _: send_file(project, largest), range(2))
    assert sorted([one["unchanged"], other["unchanged"]]) == [0, 5_000]
    assert [model["id"] for model in one["models"]] == [model["id"] for model in other["models"]]
    assert all(model["rejection"]["kind"] == "partial_codon" for model in one["models"])


def import_awkward(project):
    """Sends files that would take hours or gigabytes to read in the plainest way."""
    # Every model is at the foot of the same long chain of parents.
    exon, feature = {"start": 1, "end": 3, "strand": "+", "phase": 0}, "\t" * 8 + "ID={}\n"
    chain = "".join(cds_line(exon, f"Parent={i}") for i in range(5_000))
    chain += "".join(feature.format(f"{i};Parent={i + 1}") for i in range(600_000))
    _, reply = send_file(project, chain, "version=1&dry_run=true")
    assert [model["gene"] for model in reply["models"]] == ["600000"] * 5_000
    assert send_file(project, chain + feature.format("600000;Parent=0"))[1]["code"] == "bad_gff3"

    short_names = [f"{i:x}" for i in range(3_000_000)]
    assert send_file(project, cds_line(exon, "Parent=" + ",".join(short_names)))[0] == 413
    assert send_file(project, "".join(map(feature.format, short_names[:1_150_000])))[0] == 400
    long_reference = "x" * 19_000_000 + cds_line(exon, "Parent=" + ",".join(short_names[:5_000]))
    assert send_file(project, long_reference)[1]["code"] == "bad_gff3"


# It begins with a stretch that has no stops, where the largest models are read in full.
clear = random_bases(2_000_000, b"CG")
reference = clear + random_bases(5_000, b"TTAAGCRY")

models = [make_exons(1, [200] * 4_999 + [199], strand) for strand in "+-"]
for _ in range(600):
    lengths = [rng.randint(1, 15) for _ in range(rng.randint(1, 5))]
    start = len(clear) + 1 + rng.randrange(5_000)
    models.append(make_exons(start, lengths, rng.choice("+-"), slip_rate=0.1))

with server(night_begins_at=time.time() + 12 * 3600):
    admin = sign_in("admin")
    project = new_project(admin)
    admin.succeed("PUT", "/references/chr1/1", reference)
    assert len(compare_with_submissions(project, models)) == 5
    import_largest(project)
    import_awkward(project)
