# Helpers for the scripts that time the built program, $PROGRAM. Times are the processor's, so that
# they don't depend on what else the machine is doing.
import os
import resource
import subprocess


def run(text, seconds):
    def limit():
        resource.setrlimit(resource.RLIMIT_CPU, (int(seconds) + 1, int(seconds) + 1))

    before = os.times()
    command = [os.environ["PROGRAM"], "-"]
    result = subprocess.run(command, input=text, text=True, capture_output=True, preexec_fn=limit)
    after = os.times()
    taken = sum(after[2:4]) - sum(before[2:4])
    assert result.returncode in (0, 1) and taken <= seconds, f"no answer in {seconds:.1f} seconds"
    return result, taken


def block(columns, rows, spacing):
    return [
        (n % columns * spacing - columns // 2, n // columns * spacing - rows // 2)
        for n in range(columns * rows)
    ]


def crowd(limits, starts, counts, spots, is_kept):
    lines = [*limits.split(", "), "stage -99 -99 to 99 99"]
    lines += [f"dancer D{n} at {x} {y}" for n, (x, y) in enumerate(starts)]
    lines.append(f"formation F1 in {counts} counts")
    lines += [f"spot {x} {y}" + f" for D{n}" * is_kept for n, (x, y) in enumerate(spots)]
    return "\n".join(lines)
