"""What's known about Python's builtins and standard library.

Everything listed here can run a second time without harm, and keeps nothing that it's given. Any
other library call is taken to have effects, and to keep any function or object that it's given.
"""
import builtins
from enum import Enum, auto


class Behavior(Enum):
    SCALAR = auto()      # returns an immutable value that holds none of its arguments
    COLLECTION = auto()  # returns a new container of its arguments' items
    PICK = auto()        # returns one of its arguments, or one of their items
    WRAPPER = auto()     # returns something that holds its arguments, and doesn't call them yet
    DECORATOR = auto()   # like WRAPPER, and if it's given only options, what it returns is one too
    MUTATOR = auto()     # changes its first argument or its receiver, and may return an item of it


def table(**groups):
    return {name: Behavior[group.upper()] for group, names in groups.items() for name in names.split()}


FUNCTIONS = table(
    scalar="""
        abs all any ascii bin bool bytes callable chr complex divmod float format hasattr hash hex id int
        isinstance issubclass len oct ord pow print range repr round slice str super type
        base64.* binascii.* calendar.* html.* ipaddress.* math.* operator.attrgetter operator.itemgetter re.*
        statistics.* str.* textwrap.* typing.NewType typing.ParamSpec typing.TypeVar unicodedata.*
        datetime.date datetime.datetime datetime.time datetime.timedelta datetime.timezone zoneinfo.ZoneInfo
        datetime.date.fromisoformat datetime.datetime.fromisoformat datetime.datetime.strptime
        decimal.Decimal fractions.Fraction enum.auto json.dumps string.Template struct.Struct struct.calcsize
        struct.pack struct.unpack urllib.parse.* collections.namedtuple pathlib.Path pathlib.PurePath
        os.environ.get os.getenv os.path.abspath os.path.basename os.path.dirname os.path.join
        logging.getLogger logging.debug logging.info logging.warning logging.error logging.exception
    """,
    collection="""
        bytearray dict dict.fromkeys enumerate filter frozenset iter list map object reversed set sorted tuple zip
        collections.Counter collections.OrderedDict collections.defaultdict collections.deque itertools.*
        copy.copy copy.deepcopy dataclasses.asdict dataclasses.astuple json.loads
    """,
    pick="getattr max min sum vars functools.reduce typing.cast dataclasses.replace",
    wrapper="functools.partial functools.partialmethod dataclasses.field",
    decorator="""
        classmethod property staticmethod abc.abstractmethod dataclasses.dataclass enum.unique
        contextlib.asynccontextmanager contextlib.contextmanager typing.final typing.overload
        functools.cache functools.cached_property functools.lru_cache functools.total_ordering functools.wraps
    """,
    mutator="""
        delattr next setattr bisect.insort bisect.insort_left bisect.insort_right heapq.heapify heapq.heappop
        heapq.heappush heapq.heappushpop heapq.heapreplace
    """,
)

# A receiver's type isn't known, so these go by name. The service's own methods of the name count too.
METHODS = table(
    scalar="""
        capitalize casefold center count decode encode endswith find format index isdigit join ljust lower lstrip
        partition removeprefix removesuffix rjust rstrip startswith strip title upper zfill
        findall fullmatch group match search sub isoformat quantize strftime total_seconds
        debug info warning error exception critical getChild
    """,
    collection="copy difference intersection items keys rsplit split splitlines union values _asdict",
    pick="get _replace",
    decorator="setter getter deleter",
    mutator="""
        add append appendleft clear discard extend insert pop popitem popleft put put_nowait remove reverse set
        setdefault sort update
    """,
)

# These make an object whose fields are their keyword arguments, as keys or as attributes.
RECORDS = {
    "dict": "key", "collections.OrderedDict": "key",
    "argparse.Namespace": "attribute", "types.SimpleNamespace": "attribute",
}

# These put each keyword argument in the attribute of that name, in the object that they lead to.
FIELD_SETTERS = {"_replace", "set_defaults"}

# These make new items too, and not just a new container.
DEEP_MAKERS = {"copy.deepcopy", "dataclasses.asdict", "json.loads"}

# These make something that `+=` and the like can't change.
FROZEN_MAKERS = {"dataclasses.astuple", "frozenset", "object", "tuple"}

# These give an object that can be set up, though the call itself is harmless.
HARMLESS_MAKERS = {"logging.getLogger"}

# These modules' functions make no object that could be set up, and nor does any call with one of these names.
DATA_MODULES = ("datetime.", "json.", "os.path.", "random.", "secrets.", "time.", "tomllib.", "uuid.", "yaml.")
DATA_GIVERS = set("""
    check_output digest fetchall fetchmany fetchone get_nowait gethostbyname gethostname getpeername getpid hexdigest
    input json listdir now read read_bytes read_text readline readlines recv recvfrom time timestamp urandom
""".split())

# The mutators that may be passed on as callbacks, and are unlikely to be the name of a field.
ADDERS = {"add", "append", "appendleft", "extend", "put", "put_nowait", "setdefault", "update"}

# The mutators that add nothing, and those that add their arguments' items.
REMOVERS = {"delattr", "discard", "next", "pop", "remove", "sort"}
FILLERS = {"extend", "update"}

# These leave their first argument in an order, and those methods do so to their list.
ORDERERS = {"bisect.insort", "bisect.insort_left", "bisect.insort_right", "list.reverse", "list.sort"}
ORDERING_METHODS = {"reverse", "sort"}

# These use up an iterator or a container.
DRAINERS = {"__anext__", "__next__", "asend", "pop", "popitem", "popleft", "send"}

# A library's call that has one of these names stores its arguments, whatever else it does.
STORERS = ADDERS | {"extendleft", "iadd", "insert", "ior", "set", "setitem", "__iadd__", "__ior__", "__setitem__"}

ATTRIBUTE_SETTERS = {"delattr", "setattr", "__delattr__", "__setattr__"}

# A decorator is taken to keep results if it has one of these in its name.
CACHE_WORDS = ("cache", "memo")

# These are known to be caches even where they're called, and not written as decorators.
CACHE_MAKERS = {"cache", "lru_cache"}

# These call their first argument. So does any function that's given a `key` or a `target`.
CALLS_FIRST_ARGUMENT = {
    "filter", "map", "functools.reduce", "itertools.dropwhile", "itertools.filterfalse", "itertools.starmap",
    "itertools.takewhile", "collections.defaultdict", "asyncio.to_thread",
}
CALLED_KEYWORDS = {"key", "target", "default_factory", "object_hook"}

# These methods of a pool or an event loop call the argument at this position.
RUNNERS = {"apply": 0, "apply_async": 0, "imap": 0, "map": 0, "run_in_executor": 1, "starmap": 0, "submit": 0}

# These harmless calls run none of their arguments' code, apart from hashing and comparing them.
HOLDERS = set("""
    add append appendleft callable dict discard get id insert isinstance issubclass partial pop put put_nowait remove
    setdefault type
""".split())

# These harmless calls may call a function that they're given, or any method of an object or a class.
CALLERS = {"accumulate", "dumps", "groupby", "indent", "iter", "loads", "property", "sub", "subn", "urlencode"}

PROPERTY_MAKERS = {"functools.cached_property", "property"}

ANNOTATION_READERS = {"get_annotations", "get_type_hints", "getfullargspec", "inspect.signature", "__annotations__"}

EXITS = {"exit", "os._exit", "quit", "sys.exit"}

# These run a coroutine alongside their caller.
TASK_STARTERS = {"create_task", "ensure_future", "run_coroutine_threadsafe"}

# What these modules return, when they're given a function, is a thread, a timer, a task or a server, or just holds it.
HANDLE_MODULES = (
    "_thread.", "asyncio.", "atexit.", "concurrent.futures.", "http.server.", "multiprocessing.", "sched.", "signal.",
    "socketserver.", "threading.", "wsgiref.", "xmlrpc.server.", "collections.", "functools.", "types.", "weakref.",
)

# So do these, where they're only known by their names.
HANDLE_MAKERS = set("""
    Process Thread Timer call_at call_later call_soon call_soon_threadsafe create_datagram_endpoint create_server
    create_unix_server enter enterabs
""".split())

# These look for their argument among those that were registered earlier.
SEARCH_PREFIXES = ("remove", "discard", "disconnect", "index", "unregister", "unsubscribe", "off")

# These look for their first argument among a container's keys or items.
KEYED_METHODS = {"add", "count", "get", "pop", "setdefault"}

# Subclassing one of these doesn't register the subclass anywhere, and making one has no effect.
PLAIN_BASES = {name for name, value in vars(builtins).items() if isinstance(value, type)} | set("""
    abc.ABC abc.ABCMeta enum.Enum enum.Flag enum.IntEnum enum.IntFlag enum.StrEnum
    typing.Generic typing.NamedTuple typing.Protocol typing.TypedDict collections.UserDict collections.UserList
    collections.abc.Mapping collections.abc.MutableMapping collections.abc.Sequence
""".split())

# These tell about the exception that's being handled, and those methods are given it.
EXCEPTION_READERS = {"sys.exc_info", "sys.exception", "traceback.format_exc"}
EXCEPTION_TAKERS = {"__aexit__", "__exit__"}

# Python's own exceptions make their messages from these.
MESSAGE_FIELDS = {"args", "errno", "filename", "msg", "strerror"}

# Catching one of these catches a failed import.
IMPORT_ERRORS = {"BaseException", "Exception", "ImportError", "ModuleNotFoundError"}

# Catching one of these catches the lookup of a global that isn't there.
LOOKUP_ERRORS = {"AttributeError", "BaseException", "Exception", "NameError"}

# With any of these, the source no longer shows what refers to what.
DYNAMIC = set("""
    __import__ eval exec globals importlib.import_module importlib.util.module_from_spec sys.modules sys._getframe
    gc.get_objects pkgutil.resolve_name pydoc.locate runpy.run_module runpy.run_path
    pickle.load pickle.loads pickle.Unpickler shelve.open
""".split())


def behavior_of(name):
    return name and (FUNCTIONS.get(name) or FUNCTIONS.get(name.rpartition(".")[0] + ".*"))


def changes_argument(name):
    """Whether a function that isn't listed as harmless changes its first argument."""
    owner, _, word = (name or "").rpartition(".")
    is_changer = word in STORERS or METHODS.get(word) is Behavior.MUTATOR
    return name == "random.shuffle" or (owner in ("dict", "list", "operator", "set") and is_changer)


def gives_handle(name):
    return name.startswith(HANDLE_MODULES) and name != "asyncio.to_thread"


def gives_data(name, word):
    """`name` is the callee's in its library, if it has one. A class such as `random.Random` gives an object."""
    return word in DATA_GIVERS or name in RECORDS or bool(name) and name.startswith(DATA_MODULES) and word.islower()


def makes_iterator(name):
    return name in ("enumerate", "filter", "iter", "map", "reversed", "zip") or name.startswith("itertools.")


def is_cache(decorator):
    is_per_object = decorator in ("cached_property", "functools.cached_property")
    return not is_per_object and any(word in decorator.lower() for word in CACHE_WORDS)
