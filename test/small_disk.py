"""Runs a program as if the folder `data` had a small disk to itself, with no need to mount one.

    small_disk.py PROGRAM ARGUMENTS…

The file `disk` gives the disk's size in bytes, and may be replaced meanwhile. While there's a file
`boast`, the program is told that there's plenty of space, though its writes still fail.

A seccomp filter passes the program's writes, and its questions about free space, to a helper
process. That needs Linux on x86-64.
"""
import ctypes, errno, fcntl, os, pathlib, select, socket, struct, sys

BLOCK = 4096
PWRITE, STATFS, FSTATFS, FALLOCATE, SECCOMP = 18, 137, 138, 285, 317
RECEIVE_CALL, SEND_ANSWER = 0xC0502100, 0xC0182101


def intercept(calls):
    """Returns a descriptor at which this process's calls wait for an answer."""
    load_number, skip_unless_equal, give = 0x20, 0x15, 0x06
    notify, allow = 0x7FC00000, 0x7FFF0000
    steps = [(load_number, 0, 0, 0)]
    for call in calls:
        steps += [(skip_unless_equal, 0, 1, call), (give, 0, 0, notify)]
    steps.append((give, 0, 0, allow))
    code = ctypes.create_string_buffer(b"".join(struct.pack("HBBI", *step) for step in steps))

    libc = ctypes.CDLL(None)
    no_new_privileges, set_filter, new_listener = 38, 1, 8
    assert libc.prctl(no_new_privileges, 1, 0, 0, 0) == 0
    return libc.syscall(SECCOMP, set_filter, new_listener, struct.pack("HP", len(steps), ctypes.addressof(code)))


def total_blocks():
    return int(pathlib.Path("disk").read_text()) // BLOCK


def free_blocks():
    return max(total_blocks() - sum(file.stat().st_blocks for file in os.scandir("data")) * 512 // BLOCK, 0)


def new_blocks(path, start, size):
    with open(path) as file:
        hole = os.lseek(file.fileno(), start, os.SEEK_HOLE) if start < os.path.getsize(path) else start
    return max((start + size - 1) // BLOCK - (hole - 1) // BLOCK, 0)


def answer(thread, call, args):
    """Returns an error number, 0 for success, or None to let the call go ahead."""
    if call in (STATFS, FSTATFS):
        total, free = (1 << 30, 1 << 30) if os.path.exists("boast") else (total_blocks(), free_blocks())
        with open(f"/proc/{thread}/mem", "wb") as memory:
            os.pwrite(memory.fileno(), struct.pack("10q40x", 0xEF53, BLOCK, total, free, free, 999, 999, 0, 255, BLOCK), args[1])
        return 0

    start, size = (args[3], args[2]) if call == PWRITE else (args[2], args[3])
    needed = new_blocks(f"/proc/{thread}/fd/{args[0]}", start, size)
    return errno.ENOSPC if needed and needed > free_blocks() else None


def serve(listener):
    calls = select.poll()
    calls.register(listener, select.POLLIN)
    while not calls.poll()[0][1] & select.POLLHUP:
        try:
            ticket, thread, call, *args = struct.unpack("QI4xi12x6Q", fcntl.ioctl(listener, RECEIVE_CALL, bytes(80)))
            error = answer(thread, call, args)
            fcntl.ioctl(listener, SEND_ANSWER, struct.pack("QqiI", ticket, 0, -(error or 0), error is None))
        except (FileNotFoundError, ProcessLookupError):
            pass  # A signal has interrupted the call, or killed the program.


os.makedirs("data", mode=0o700, exist_ok=True)
helper_end, program_end = socket.socketpair()
if os.fork() == 0:
    os.close(1)
    program_end.close()
    serve(socket.recv_fds(helper_end, 1, 1)[1][0])
else:
    socket.send_fds(program_end, [b"."], [intercept([PWRITE, FALLOCATE, STATFS, FSTATFS])])
    os.execv(sys.argv[1], sys.argv[1:])
