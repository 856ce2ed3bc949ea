"""Writes a bank as an instrument would, sharing no code with the migrator.

    python3 make_bank.py LAYOUT PRESETS [COUNT] > BANK

Each line of PRESETS is `NAME: PARAMETER=VALUE ...`, and other parameters get their defaults. With
COUNT, the presets repeat until there are that many.
"""
import sys


def code_of(words, value):
    if words[0] == "number":
        return int(value) + (int(words[words.index("bias") + 1]) if "bias" in words else 0)
    code = -1
    for option in words[words.index("[") + 1 : words.index("]")]:
        name, _, given = option.partition("=")
        code = int(given) if given else code + 1
        if name == value:
            return code
    sys.exit(f"{words[1]} has no option {value}")


def encode(layout, line):
    name, _, settings = line.partition(":")
    values = dict(setting.split("=") for setting in settings.split())
    preset = bytearray(int(layout[0][5]))
    for words in layout:
        if words[0] == "name":
            at, length = int(words[2]), int(words[4])
            preset[at : at + length] = name.ljust(length).encode()
        elif words[0] in ("number", "choice"):
            start, width = words[2].split(":")
            at, _, shift = start.partition(".")
            at, shift, width = int(at), int(shift or 0), int(width)
            default = words[words.index("neutral" if "neutral" in words else "default") + 1]
            code = code_of(words, values.get(words[1], default)) % 2**width
            order = "big" if "big-endian" in words else "little"
            for i, byte in enumerate((code << shift).to_bytes((shift + width + 7) // 8, order)):
                preset[at + i] |= byte
    return preset


def pack(preset):
    payload = bytearray()
    for at in range(0, len(preset), 7):
        group = preset[at : at + 7]
        payload.append(sum((byte >> 7) << i for i, byte in enumerate(group)))
        payload += bytes(byte & 127 for byte in group)
    return payload


def septets(number, count):
    return bytes([(number >> 7 * i) & 127 for i in range(count)])


def crc32c(data):
    crc = 0xFFFFFFFF
    for byte in data:
        crc ^= byte
        for _ in range(8):
            crc = (crc >> 1) ^ (0x82F63B78 if crc & 1 else 0)
    return crc ^ 0xFFFFFFFF


def main(layout_path, presets_path, count=None):
    lines = (line.split("#")[0] for line in open(layout_path))
    layout = [line.replace("[", "[ ").replace("]", " ]").split() for line in lines if line.strip()]
    payloads = [pack(encode(layout, line)) for line in open(presets_path)]
    count = int(count or len(payloads))
    head = bytes([0x7D, int(layout[0][3])]) + septets(int(layout[0][5]), 2)
    tails = [septets(count, 3) + payload for payload in payloads]

    # A CRC is linear, so each bit of the index flips the same bits of it in every dump. That makes
    # a large bank quick to write.
    checksums = [crc32c(head + septets(0, 3) + tail) for tail in tails]
    flips = [0]
    while len(flips) < count:
        flip = crc32c(head + septets(len(flips), 3) + tails[0]) ^ checksums[0]
        flips += [earlier ^ flip for earlier in flips]

    for index in range(count):
        which = index % len(tails)
        body = head + septets(index, 3) + tails[which]
        checksum = septets(checksums[which] ^ flips[index], 5)
        sys.stdout.buffer.write(b"\xf0" + body + checksum + b"\xf7")


main(*sys.argv[1:])
