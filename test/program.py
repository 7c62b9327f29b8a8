# Writes a show's file, runs the built program, $PROGRAM, and reads its sheets, for the scripts.
import os
import resource
import subprocess


# `first_lines` is written as in "speed 1, distance 1", and each formation is its counts and its
# spots. `kept` has the dancer for each (formation, spot) that's kept, all counted from 0. Dancers
# are called D0, D1 and so on, and formations F1, F2 and so on.
def show_text(first_lines, starts, formations, kept={}):
    lines = first_lines.split(", ")
    lines += [f"dancer D{n} at {x} {y}" for n, (x, y) in enumerate(starts)]
    for index, (counts, spots) in enumerate(formations):
        lines.append(f"formation F{index + 1} in {counts} counts")
        for spot, (x, y) in enumerate(spots):
            keeper = f" for D{kept[index, spot]}" if (index, spot) in kept else ""
            lines.append(f"spot {x} {y}{keeper}")
    return "\n".join(lines)


# Keeps each spot of the first formation for the dancer with the same number.
def own_spots(dancers):
    return {(0, dancer): dancer for dancer in range(dancers)}


# Returns the result, which is sheets or a refusal, and the seconds that it took. Times are the
# processor's, so that they don't depend on what else the machine is doing.
def run(text, seconds=None):
    def limit():
        if seconds is not None:
            resource.setrlimit(resource.RLIMIT_CPU, (int(seconds) + 1, int(seconds) + 1))

    before = os.times()
    command = [os.environ["PROGRAM"], "-"]
    result = subprocess.run(command, input=text, text=True, capture_output=True, preexec_fn=limit)
    after = os.times()
    taken = sum(after[2:4]) - sum(before[2:4])
    assert seconds is None or taken <= seconds, f"no answer in {seconds:.1f} seconds"
    assert result.returncode in (0, 1), f"exit code {result.returncode} after {taken:.1f} seconds"
    return result, taken


def read_length(cell, decimals):
    assert len(cell.partition(".")[2]) == decimals, cell
    return int(cell.replace(".", "")) * 10 ** (3 - decimals)


# Returns each dancer's place on every count, in thousandths. The show has to get sheets.
def planned_paths(text, decimals):
    result, _ = run(text)
    assert result.returncode == 0, result.stderr
    return [
        [tuple(read_length(cell, decimals) for cell in row.split()[1:3]) for row in rows[2:]]
        for rows in map(str.splitlines, result.stdout.split("\n\n"))
    ]


# At a spacing of 1, the places are whole numbers around the origin.
def block(columns, rows, spacing):
    return [
        (n % columns * spacing - columns // 2, n // columns * spacing - rows // 2)
        for n in range(columns * rows)
    ]
