"""Says which special methods an operator may call, and with what."""
import ast

ARITHMETIC = {
    ast.Add: "add", ast.Sub: "sub", ast.Mult: "mul", ast.MatMult: "matmul", ast.Div: "truediv",
    ast.FloorDiv: "floordiv", ast.Mod: "mod", ast.Pow: "pow", ast.LShift: "lshift", ast.RShift: "rshift",
    ast.BitAnd: "and", ast.BitOr: "or", ast.BitXor: "xor",
}

# Each has the methods of the left side, and those of the right.
COMPARISONS = {
    ast.Eq: (["eq"], ["eq"]), ast.NotEq: (["ne", "eq"], ["ne", "eq"]), ast.Lt: (["lt"], ["gt"]),
    ast.LtE: (["le"], ["ge"]), ast.Gt: (["gt"], ["lt"]), ast.GtE: (["ge"], ["le"]),
    ast.In: ([], ["contains"]), ast.NotIn: ([], ["contains"]), ast.Is: ([], []), ast.IsNot: ([], []),
}

SUBSCRIPTS = {ast.Load: ["getitem", "missing"], ast.Store: ["setitem"], ast.Del: ["delitem"]}


def calls_in(node):
    """Lists each method that this node may call, with its receiver and its first argument."""
    match node:
        case ast.BinOp(left, sign, right):
            name = ARITHMETIC[type(sign)]
            return both_ways(left, right, [name], [f"r{name}"])
        case ast.AugAssign(left, sign, right):
            name = ARITHMETIC[type(sign)]
            return both_ways(left, right, [f"i{name}", name], [f"r{name}"])
        case ast.Compare(first, signs, others):
            pairs = zip([first, *others], others, signs)
            return [call for left, right, sign in pairs for call in both_ways(left, right, *COMPARISONS[type(sign)])]
        case ast.Subscript(holder, index, context):
            return both_ways(holder, index, SUBSCRIPTS[type(context)], [])
    return []


def both_ways(left, right, of_left, of_right):
    return [(f"__{name}__", left, right) for name in of_left] + [(f"__{name}__", right, left) for name in of_right]
