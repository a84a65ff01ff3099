"""The Python side of ipaddress_parser.stet."""
import ipaddress

from stet import Parsed, Reading

IPV4_MAPPED = ipaddress.IPv6Network("::ffff:0:0/96")


def parse_network(text):
    # ip_network() tries both versions, and then doesn't say what was wrong.
    if ":" not in text:
        return ipaddress.IPv4Network(text)

    if "%" in text:
        raise ValueError("a zone means nothing outside one machine")
    network = ipaddress.IPv6Network(text)

    # ::ffff:10.0.0.1 is the same host as 10.0.0.1, so it has to match the same rows.
    if network.subnet_of(IPV4_MAPPED):
        first = network.network_address.ipv4_mapped
        return ipaddress.IPv4Network((first, network.prefixlen - IPV4_MAPPED.prefixlen))
    return network


def read(text):
    try:
        network = parse_network(text)
    except ValueError as error:
        return Reading.refused(str(error))
    return Reading.parsed(Parsed(network.network_address.packed, network.prefixlen))


def parse(texts):
    return [read(text) for text in texts]
