"""Random wells that more than one test uses."""

from lab import GENOTYPES, LINES, MARKERS, PARENTS, Well

SHARES = {"AA": 0.05, "AB": 0.5, "BB": 0.95}


def generate_plate(name, places, rng):
    """Makes a plate with its own gains and background, and sometimes a fault."""
    gain, hex_gain = rng.choice([20, 900, 4000, 4000]), rng.uniform(0.3, 1.5)
    background, noise = rng.choice([0, 300, 800]), rng.choice([0.01, 0.04, 0.15])
    contamination = rng.choice([0, 0, 0, 0.2, 0.6])
    roles = [role for role in ["blank"] + GENOTYPES for _ in range(rng.choice([0] + [1, 2, 3] * 6))]
    roles += ["sample"] * (96 - len(roles))
    for number, role in enumerate(roles):
        share = SHARES.get(role, rng.random())
        amount = contamination if role == "blank" else rng.choice([1] * 8 + [rng.random(), 0])
        fam = background + gain * (amount * (1 - share) + rng.gauss(0, noise))
        hex_ = background + gain * hex_gain * (amount * share + rng.gauss(0, noise))
        mother, father = rng.choices([*LINES, ""], k=2)
        fam, hex_ = (f"{level:.{places}f}" for level in (fam, hex_))
        yield Well(name, f"W{number}", role, f"s{number}", fam, hex_, mother, father)


def generate_marked_plates(plate_count, rng):
    """Gives each marker on a plate its own gains, background and faults."""
    wells = [
        well._replace(well=f"{marker}/{well.well}", marker=marker)
        for number in range(plate_count)
        for marker in rng.sample(MARKERS, rng.randint(1, len(MARKERS)))
        for well in generate_plate(f"P{number}", number % 3, rng)
    ]
    rng.shuffle(wells)
    return wells


def generate_seeds(seed_count, markers, rng):
    """Spreads seeds over plates. Where HEX is weak the methods differ, and P0 has no blanks."""
    hex_gains = {f"P{number}": rng.choice([1, 1, 0.3]) for number in range(20)}
    wells = []

    def add(plate, marker, role, genotype, amount, sample="", parents=("", "")):
        fam = 300 + round(amount * (1 - SHARES[genotype]))
        hex_ = 200 + round(amount * SHARES[genotype] * hex_gains[plate])
        wells.append(Well(plate, f"W{len(wells)}", role, sample, fam, hex_, *parents, marker))

    for plate in hex_gains:
        for marker in markers:
            if plate != "P0":
                add(plate, marker, "blank", "AA", 0)
            for genotype in GENOTYPES:
                add(plate, marker, genotype, genotype, 4000, sample="s1")

    for number in range(seed_count):
        mother, father = rng.choices([*LINES, ""], k=2)
        pollen = rng.choice([father, father, mother, ""])
        for marker in markers:
            copies = [rng.choice(PARENTS[marker].get(name) or "AB") for name in (mother, pollen)]
            for _ in range(rng.choice([0, 1, 1, 2, 3])):
                genotype = rng.choice(["".join(sorted(copies))] * 20 + GENOTYPES)
                plate, amount = rng.choice(list(hex_gains)), rng.choice([4000] * 6 + [0])
                add(plate, marker, "sample", genotype, amount, f"s{number}", (mother, father))

    rng.shuffle(wells)
    return wells
