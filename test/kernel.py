"""What the kernel has counted for this script's finished children. The scripts share this."""
import resource
from pathlib import Path


def bytes_read():
    """The count also includes what the script itself has read."""
    return int(Path("/proc/self/io").read_text().split()[1])


def cpu_seconds():
    usage = resource.getrusage(resource.RUSAGE_CHILDREN)
    return usage.ru_utime + usage.ru_stime
