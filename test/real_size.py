#!/usr/bin/env python3
"""Runs the built server on a reference of the largest size. Random models, and the largest ones, get
the verdicts that a plain version of the spec gives, as they arrive and when they're rechecked. The
references have lower case and uncertain bases, and two copies of the server share the rechecks.
Then the largest reference is withdrawn, and its rechecks go with it."""
import hashlib
import itertools
import sys
import time

sys.dont_write_bytecode = True
from harness import make_exons, new_project, random_bases, rng, server, sign_in, wait_until

MAX_BASES = 256_000_000
PAIRS = dict(zip("ACGT", "TGCA"))
MEANINGS = dict(zip("ACGTRYSWKMBDHVN", "A C G T AG CT CG AT GT AC CGT AGT ACT ACG ACGT".split()))
STOPS = {tuple("TAA"), tuple("TAG"), tuple("TGA")}


def plain_verdict(exons, reference):
    """Reads a base at a time. Returns None, or the kind of error and its exon's number and start."""
    is_reverse = exons[0]["strand"] == "-"
    exons = list(enumerate(sorted(exons, key=lambda exon: exon["start"], reverse=is_reverse), 1))
    for number, exon in exons:
        if exon["end"] > len(reference):
            return "outside_reference", number, exon["start"]

    total = sum(exon["end"] - exon["start"] + 1 for _, exon in exons)
    read = []  # Each item has all of the bases that one position may be.
    for number, exon in exons:
        if exon["phase"] != len(read) % 3:
            return "wrong_phase", number, exon["start"]
        codes = reference[exon["start"] - 1 : exon["end"]].decode().upper()
        for code in reversed(codes) if is_reverse else codes:
            read.append([PAIRS[base] if is_reverse else base for base in MEANINGS[code]])
            ends_codon = len(read) % 3 == 0 and len(read) + 3 <= total
            if ends_codon and STOPS.issuperset(itertools.product(*read[-3:])):
                return "early_stop", number, exon["start"]
    return ("partial_codon", number, exon["start"]) if total % 3 else None


def agrees(verdict, exons, reference):
    why = verdict.get("rejection")
    found = why and (why["kind"], why["exon"], why["start"])
    assert found == plain_verdict(exons, reference), (verdict, exons[:10])
    assert verdict["status"] == ("rejected" if why else "accepted")
    return why["kind"] if why else "accepted"


def mixed_bases(count):
    """Has every code in both cases, and is rich in stops that are uncertain, on both strands."""
    codes = b"TTTTTTTTTTAAAAAAAAAARRRRYYYY" + "".join(MEANINGS).encode()
    return random_bases(count, codes + codes.lower())


def as_fasta(bases):
    return b"\r\n".join([b">chr1 wheat"] + [bases[at : at + 60] for at in range(0, len(bases), 60)])


# Both versions begin with a stretch that has no stops, where the largest models are read in full.
clear = random_bases(2_000_000, b"CGcgSN")
first = clear + mixed_bases(50_000) + random_bases(50_000, b"ACGT")
second = clear + mixed_bases(50_000)
second += random_bases(MAX_BASES - len(second), b"ACGTacgt")

models = [make_exons(1, [200] * 4_999 + [199], strand) for strand in "+-"]
for _ in range(600):
    lengths = [rng.randint(1, 15) for _ in range(rng.randint(1, 5))]
    start = rng.choice([len(clear), len(first) - 200, len(second) - 200]) + rng.randrange(200)
    models.append(make_exons(start, lengths, rng.choice("+-"), slip_rate=0.1))
for _ in range(600):
    lengths = [rng.randint(1, 15) for _ in range(rng.randint(1, 5))]
    models.append(make_exons(len(clear) + rng.randrange(49_000), lengths, rng.choice("+-")))

with server(night_begins_at=time.time() + 12 * 3600):
    admin = sign_in("admin")
    project = new_project(admin)
    stored = admin.succeed("PUT", "/references/chr1/1", as_fasta(first))
    assert stored["md5"] == hashlib.md5(first.upper()).hexdigest()
    assert admin.call("PUT", "/references/chr1/2", second + b"A")[0] == 413
    assert admin.succeed("PUT", "/references/chr1/2", as_fasta(second))["length"] == MAX_BASES

    def submit(exons, gene="Ppd1"):
        model = {"gene": gene, "reference": "chr1", "version": 1, "exons": exons}
        return admin.call("POST", f"{project}/models", model)

    assert submit(make_exons(1, [3] * 5_001, "+"))[0] == 400
    saved = [submit(exons)[1] for exons in models]
    outcomes = [agrees(model, exons, first) for model, exons in zip(saved, models)]
    assert outcomes[:2] == ["accepted"] * 2 and len(set(outcomes)) == 5

    # A job has limits on its time, so a whole batch of the largest models has to fit in them.
    for _ in range(100):
        assert submit(models[1], gene="Huge")[0] == 201

tonight = time.time() + 5
with server(tonight), server(tonight, copy=1):
    for model, exons in zip(saved, models):
        path = f"/models/{model['id']}"
        wait_until(lambda: "recheck" in admin.succeed("GET", path))
        now = admin.succeed("GET", path)
        agrees(now.pop("recheck"), exons, second)
        assert now == model

    rechecked = "/models?gene=Huge&recheck_status=accepted&limit=100"
    wait_until(lambda: len(admin.succeed("GET", rechecked)["items"]) == 100)

    assert admin.call("DELETE", "/references/chr1/1")[1]["code"] == "version_in_use"
    assert admin.call("DELETE", "/references/chr1/2")[0] == 204
    assert admin.succeed("GET", "/references")["items"] == [stored]
    assert admin.succeed("GET", rechecked)["items"] == []
    assert all(admin.succeed("GET", f"/models/{model['id']}") == model for model in saved)
