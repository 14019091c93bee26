#!/usr/bin/env python3
# Runs sales of up to 1 MB, each built to be costly in its own way, through the built program, and
# checks that every run ends within 20 seconds and 2 GB. It takes some minutes.
#
#     stet build && PROGRAM=tmp/main slow/limits.py [SHAPE...]
import json, os, random, subprocess, sys, tempfile, time

MAX_FILE, MAX_SECONDS, MAX_MEMORY = 1_000_000, 20, 2_000_000_000
rng = random.Random()


def lines(count, quantity=1, price=None):
    each = {} if quantity == 1 else {"quantity": quantity}
    return [{"sku": f"{n:x}", "price": price or rng.randint(1, 99), **each} for n in range(count)]


def skus(order):
    return [line["sku"] for line in order]


def multi_buy(order, buy, pay_for):
    return {"type": "multi_buy", "name": "m", "skus": skus(order), "buy": buy, "pay_for": pay_for}


def bundle(price, parts, quantity=1):
    each = {} if quantity == 1 else {"quantity": quantity}
    parts = [{"skus": skus(part), **each} for part in parts]
    return {"type": "bundle", "name": "b", "price": price, "parts": parts}


def random_deals(order, count, most):
    def some():
        return rng.sample(order, rng.randint(1, most))

    def deal():
        if rng.random() < 0.4:
            buy = rng.randint(2, 6)
            return multi_buy(some(), buy, buy - 1)
        parts = [some() for _ in range(rng.randint(1, 4))]
        return bundle(sum(part[0]["price"] for part in parts) * 3 // 4, parts)

    return [deal() for _ in range(count)]


def packing(order, count):
    def five():
        return [[line] for line in rng.sample(order, 5)]

    return [bundle(rng.randint(3500, 3599) / 100, five()) for _ in range(count)]


# Each shape is an order, and a function that gives its promotions.
SHAPES = {
    "many products": (lambda: lines(38_000), lambda order: []),
    "long sku": (lambda: lines(19_000) + [{"sku": "x" * 100_000, "price": 1}], lambda order: []),
    "long name": (
        lambda: lines(5_000, 2),
        lambda order: [{**multi_buy(order[:1], 2, 1), "name": "x" * 400_000}]
        + [multi_buy([line], 2, 1) for line in order[1:]],
    ),
    "many thresholds": (
        lambda: lines(18_000),
        lambda order: [
            {"type": "amount_off", "name": "a", "above": n, "amount": n} for n in range(8_000)
        ],
    ),
    "one wide deal": (lambda: lines(29_000), lambda order: [multi_buy(order, 3, 2)]),
    "one wide set": (lambda: lines(29_000), lambda order: [multi_buy(order, 14_000, 7_000)]),
    "one wide bundle": (lambda: lines(29_000), lambda order: [bundle(9, [order[::2], order[1::2]])]),
    "many parts": (lambda: lines(22_000), lambda order: [bundle(9, [[line] for line in order])]),
    "many equal parts": (
        lambda: lines(9_000, 1_000),
        lambda order: [bundle(9, [order[:1]] * 35_000, 1), multi_buy(order, 2, 1)],
    ),
    "one part many times": (
        lambda: lines(1, 1_000_000),
        lambda order: [bundle(9, [order] * 60_000)],
    ),
    "separate deals": (
        lambda: lines(9_000, 3),
        lambda order: [multi_buy([line], 3, 2) for line in order],
    ),
    "separate bulk deals": (
        lambda: lines(8_000, 1_000_000),
        lambda order: [multi_buy([line], 3, 2) for line in order],
    ),
    "many new deals": (
        lambda: lines(5_000, 3),
        lambda order: [multi_buy([line], 3, 1) for line in order]
        + [multi_buy([line], 2, 1) for line in order],
    ),
    "chain of deals": (
        lambda: lines(8_000),
        lambda order: [bundle(1, [[a], [b]]) for a, b in zip(order, order[1:])],
    ),
    "many tiers": (
        lambda: lines(1, 1_000_000),
        lambda order: [multi_buy(order, n + 1, n) for n in range(1, 13_000)],
    ),
    "equal tiers": (
        lambda: lines(13, 3, price=10),
        lambda order: [bundle(8 * n, [order], n) for n in range(2, 22, 2)],
    ),
    "huge sets": (
        lambda: lines(40, 1_000_000),
        lambda order: [multi_buy(order, 999_983 - n, 500_000 + n) for n in range(3)],
    ),
    "nearly equal parts": (
        lambda: lines(40, 10),
        lambda order: [bundle(90, [order[:n] + order[n + 1 :] for n in range(12)])],
    ),
    "packing": (lambda: lines(60, price=10), lambda order: packing(order, 300)),
    "rival deals": (lambda: lines(50, 5), lambda order: random_deals(order, 60, 50)),
    "rival bulk deals": (lambda: lines(25, 500), lambda order: random_deals(order, 16, 25)),
    "a megabyte of rivals": (lambda: lines(2_000, 3), lambda order: random_deals(order, 2_500, 40)),
}

# The search keeps millions of lists with an entry for each rival deal, each part of a bundle or
# each count of a line. These lengths are just past those where a list is given more memory.
for n in [65, 103, 130, 172, 257]:
    SHAPES[f"{n} rivals"] = (lambda: lines(120, 2, price=10), lambda order, n=n: packing(order, n))
    SHAPES[f"{n} parts"] = (
        lambda n=n: lines(2 * n, 1_000),
        lambda order, n=n: [bundle(20 * n, [order[at::n] for at in range(n)]), multi_buy(order, 3, 1)],
    )
for n in [17, 43, 129, 513, 4_097]:
    SHAPES[f"{n} counts"] = (
        lambda n=n: lines(8_000, n - 1),
        lambda order: [multi_buy(order, 5_000, 2_000)],
    )


def taxed(order):
    return [{**line, "tax_rate": (n + 1) / 1000} for n, line in enumerate(order)]


# These shapes are also run with a tax rate for each line, on as many lines as then fit in the file.
for name, count, quantity in [
    ("many products", 23_000, 1),
    ("many thresholds", 11_000, 1),
    ("one wide deal", 19_500, 1),
    ("one wide set", 19_500, 1),
    ("one wide bundle", 19_500, 1),
    ("many parts", 16_000, 1),
    ("separate deals", 7_800, 3),
    ("many new deals", 5_000, 3),
    ("chain of deals", 7_800, 1),
    ("rival deals", 50, 5),
    ("a megabyte of rivals", 2_000, 3),
]:
    SHAPES[f"{name}, taxed"] = (lambda c=count, q=quantity: taxed(lines(c, q)), SHAPES[name][1])


# Returns the exit code, or none if the run had to be stopped, and its output, time and memory.
def run(program, sale, items):
    text = json.dumps(sale, separators=(",", ":"))
    assert len(text) <= MAX_FILE, f"the file has {len(text)} bytes"
    with tempfile.TemporaryFile("w+") as source, tempfile.TemporaryFile("w+") as out:
        source.write(text)
        source.seek(0)
        start = time.monotonic()
        child = subprocess.Popen([program, "-", *items], stdin=source, stdout=out, stderr=out)
        while not (ended := os.wait4(child.pid, os.WNOHANG))[0]:
            with open(f"/proc/{child.pid}/statm") as status:
                memory = int(status.read().split()[1]) * os.sysconf("SC_PAGE_SIZE")
            if memory > MAX_MEMORY or time.monotonic() - start > MAX_SECONDS:
                child.kill()
                child.wait()
                return None, "", time.monotonic() - start, memory
            time.sleep(0.01)
        out.seek(0)
        code = os.waitstatus_to_exitcode(ended[1])
        return code, out.read(), time.monotonic() - start, ended[2].ru_maxrss * 1024


def check(name):
    rng.seed(name)
    make_order, make_promotions = SHAPES[name]
    order = make_order()
    sale = {"order": order, "paid": 123, "promotions": make_promotions(order)}
    refund = ["REFUND", "NOW", "123.00"]
    if "tax_rate" in order[0]:
        sale["tax_paid"] = 23
        refund.append("23.00")
    everything = [f"{line['sku']}={line.get('quantity', 1)}" for line in order]
    one_of_each = [line["sku"] for line in order if line.get("quantity") == 3]
    is_good = True
    for visit, items in [("some", one_of_each or skus(order[:1])), ("all", everything)]:
        code, output, seconds, memory = run(os.environ["PROGRAM"], sale, items)
        if visit == "all":
            passed = code == 0 and refund in map(str.split, output.split("\n"))
        else:
            passed = code == 0 or (code == 4 and "too complex to price" in output)
        passed = passed and memory <= MAX_MEMORY
        result = "too complex" if "too complex" in output else "priced" if code == 0 else code
        print(f"{name:28} {visit:4} {seconds:5.1f} s {memory / 1e9:5.2f} GB  {result or 'stopped'}",
              "" if passed else "FAILED", flush=True)
        is_good = is_good and passed
    return is_good


if __name__ == "__main__":
    sys.exit(0 if all([check(name) for name in sys.argv[1:] or SHAPES]) else 1)
