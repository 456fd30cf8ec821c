package main

import (
	"fmt"
	"regexp"
	"slices"
	"strings"
)

func allSamples() []sample {
	return slices.Concat(changedCounts(), openLoops(), filledLists(), rounds(), conditions(), unwinding(), arguments(), results())
}

// fill puts a piece of code in place of each $.
func fill(around, piece string) string { return strings.ReplaceAll(around, "$", piece) }

// Two loops have the same bound, as it's written, and something happens between them.
func changedCounts() (samples []sample) {
	bounds := []string{
		"n", "xs", "n|1", "*p", "same(n)", "grid[i]", "len(grid[0])",
		"s.jobs", "s.size", "s.Size()", "s.inner.jobs", "(*s).size", "same(s).jobs",
	}
	harmless := []string{
		"$", "t = s; m++; $", "same(s); same(n); $", "defer func() { $ }()",
		"{ s, n, i := s, n, i; _, _, _ = s, n, i; $ }", "func(s *Service, n, i int) { $ }(s, n, i)",
	}
	changes := []string{
		"s = t; $", "*s = *t; $", "s.jobs, s.inner = t.jobs, t; $", "if m > 1 { s = t }; $",
		"n = m; $", "i++; $", "*p = m; $", "p = &m; $", "grid[0] = grid[1]; $", "grid = grid[1:]; $",
		"xs = grid[1]; $", "*same(&s) = t; $", "defer func() { $ }(); s, n = t, m",
		"{ s, n, i := t, m, 1; _, _, _ = s, n, i; $ }", "func(s *Service, n, i int) { $ }(t, m, 1)",
		"for _, s := range []*Service{t} { _ = s; $ }",
	}
	for _, bound := range bounds {
		for _, between := range slices.Concat(harmless, changes) {
			if bound == "same(s).jobs" && strings.HasPrefix(between, "s.jobs") {
				continue // It's changed under another name, which README.md says isn't seen.
			}
			rest := fill(between, "for range "+bound+" { RECEIVE }")
			body := fmt.Sprintf("i := 0; _ = i; for range %s { SEND }; %s", bound, rest)
			samples = append(samples, sample{body, slices.Contains(harmless, between)})
		}
	}

	// A struct's method is taken to leave its counts alone, whether or not it's held by a pointer.
	for _, holder := range []string{"s", "*s"} {
		for _, bound := range []string{"v.jobs", "v.Size()"} {
			loops := fill("for range $ { SEND }; v.Size(); for range $ { RECEIVE }", bound)
			samples = append(samples, sample{"v := " + holder + "; " + loops, true})
		}
	}

	// Each walks through a list's items, which both loops call by the same name.
	for _, walk := range []string{
		"for _, item := range %[1]s { for range item.jobs { %[2]s } }",
		"for i := range %[1]s { for range %[1]s[i].jobs { %[2]s } }",
		"for i := 0; i < len(%[1]s); i++ { item := %[1]s[i]; for range item.jobs { %[2]s } }",
	} {
		for _, second := range []string{"one", "other"} {
			loops := fmt.Sprintf(walk, "one", "SEND") + "; " + fmt.Sprintf(walk, second, "RECEIVE")
			samples = append(samples, sample{"one, other := []*Service{s}, []*Service{t}; _ = other; " + loops, true})
		}
	}
	return samples
}

// A loop ends when something runs out, whose size is also a count.
func openLoops() (samples []sample) {
	ends := []string{"len(b) == 0", "len(b) < 1", "b == nil", "len(b)-1 < 0", "len(b) != n", "s.Size() == 0", "s.size < 1"}
	loops := []string{
		"for { b := s.Next(); WORK; if $ { break } }",
		"for { b := s.Next(); WORK; if $ && m > 0 { break } }",
		"for i := 0; ; i++ { b := s.Next(); WORK; if $ { break } }",
		"for more := true; more; { b := s.Next(); WORK; more = !($) }",
		"for { b := s.Next(); WORK; switch { case $: goto out } }; out: _ = 0",
		"again: b := s.Next(); WORK; if !($) { goto again }",
		"var b []int; again: b = s.Next(); WORK; if !($) { goto again }",
	}
	whole := []string{
		"for s.Size() > 0 { b := s.Next(); WORK }",
		"for len(xs) > 0 { b := s.Next(); WORK; xs = b }",
	}
	for _, loop := range loops {
		for _, end := range ends {
			whole = append(whole, fill(loop, end))
		}
	}
	for _, loop := range whole {
		loop = strings.ReplaceAll(loop, "WORK", "for range len(b) + s.Size() + s.size { SEND; RECEIVE }")
		for _, around := range []string{"$; SEND", "SEND; $; RECEIVE"} {
			samples = append(samples, sample{fill(around, loop), true})
		}
	}
	return samples
}

// A loop changes a list, and two other loops go over it, with or without a change between them.
func filledLists() (samples []sample) {
	loops := []string{
		"for s.Next() != nil { $ }",
		"for { if s.Next() == nil { break }; $ }",
		"func() { for { $; if s.Next() == nil { return } } }()",
		"out: for { for { if s.Next() == nil { break out }; $ } }",
		"for range 2 { for { $; if s.Next() == nil { break } } }",
		"for range m { $ }",
	}
	uses := []string{
		"$; for range v { SEND }; for range v { RECEIVE }",
		"for range 2 { $; for range v { SEND }; for range v { RECEIVE } }",
		"for range v { SEND }; $; for range v { RECEIVE }",
		"$; for range v { SEND }; RECEIVE",
		"$; for range v { SEND }; v = v[1:]; for range v { RECEIVE }",
		"$; for i := 0; i < len(v); i++ { SEND; v = same(v[1:]) }; for range v { RECEIVE }",
	}
	for _, add := range []string{"v = append(v, 1)", "v = same(append(v, 1))", "v.Push()"} {
		for _, loop := range loops {
			for _, use := range uses {
				samples = append(samples, sample{"var v List; " + fill(use, fill(loop, add)), true})
			}
		}
	}
	return samples
}

// Each way to write a loop starts the workers, and each other way receives from them.
func rounds() (samples []sample) {
	const values = `const fixed = "aéb"; array, ratio := [...]int{1, 2, 3, 4}, float64(n); _, _ = array, ratio`
	followed := []string{
		"range 3", "range 4", "range int(4e0)", "i := 0; i < 4e0; i++", "range make([]int, 4e0)",
		"range array", "range &array", "range array[:]", "range array[1:]", "range len(array)",
		"range fixed", "range len(fixed)", "range n", "range +n", "range int64(n)", "i := -n; i < 0; i++",
		"range n / 2 * 2", "range s.size", "range uint(s.size)", "range int(int32(s.Size()))", "range len(word)",
	}
	others := []string{
		"range word", "range []byte(word)", "range len(word + `a`) - 1", "range int(ratio / 2 * 2)",
		"x := 0.0; x < ratio; x += 0.5", "x := ratio - ratio; x < ratio; x++", "rest := word; rest != ``; rest = rest[1:]",
	}

	// The tool can't know that two inputs are equal, as the judge's are.
	input := regexp.MustCompile(`\bn\b|s\.\w+|word`)
	for _, first := range slices.Concat(followed, others) {
		for _, second := range slices.Concat(followed, others) {
			body := fmt.Sprintf("%s; for %s { SEND }; for %s { RECEIVE }", values, first, second)
			areFollowed := slices.Contains(followed, first) && slices.Contains(followed, second)
			samples = append(samples, sample{body, areFollowed && input.FindString(first) == input.FindString(second)})
		}
	}
	return append(samples,
		sample{"for range word { SEND }; for range word { RECEIVE }", true},
		sample{"a, b := word[:1], `xyz`[:1]; SEND; if a == b { RECEIVE }", false},
		sample{"a, b := word[:1], `xyz`[:1]; if a < b { SEND }", false},
	)
}

// A variable is changed in some way and at some time, and then tested at some time.
func conditions() (samples []sample) {
	changes := []string{
		"v = List{1}", "v = append(v, 1)", "v, _ = List{1}, 0", "v.Push()", "v.PushElsewhere()", "(&v).Push()",
		"(*List).Push(&v)", "push := v.Push; v = nil; push()", "to := &v; v = nil; to.Push()",
		"for _, v = range []List{{1}} {}", "func() { v = List{1} }()", "same(func() { v = List{1} })()",
	}
	times := []string{
		"$; TEST", "TEST; $", "defer func() { TEST }(); $", "defer func() { TEST }(); defer func() { $ }()",
		"defer func(v List) { TEST }(v); $", "for range 2 { TEST; $ }", "test := func() { TEST }; $; test()",
		"switch { case true: $; fallthrough; default: TEST }", "switch { case true: $; fallthrough;; default: TEST }",
		"switch { case true: $; goto on; on: fallthrough; default: TEST }",
		"defer func() { TEST }(); defer $; v = nil",
	}
	bodies := []string{
		"for v := v; len(v) < 2; v = append(v, 1) { defer func() { TEST }() }",
		"for v := v; len(v) < 2; v = append(v, 1) { test := func() { TEST }; defer test() }",
		"for range 2 { v = append(v, 1); v := v[1:]; defer func() { TEST }() }",
		"{ var v any = v; TEST }", "{ old := v; var v any; v = old; TEST }", "func(v any) { TEST }(v)",
		"test := func(_ int, v any) { TEST }; test(0, v)", "func(old List) (v any) { defer func() { TEST }(); return old }(v)",
	}
	for _, time := range times {
		for _, change := range changes {
			isCall := strings.HasSuffix(change, ")") && !regexp.MustCompile(`^\w+ :?=`).MatchString(change)
			if isCall || !strings.Contains(time, "defer $") {
				bodies = append(bodies, fill(time, change))
			}
		}
	}
	for _, body := range bodies {
		for _, test := range []string{"if v == nil { SEND }", "if v != nil { SEND }"} {
			samples = append(samples, sample{"var v List; " + strings.ReplaceAll(body, "TEST", test), false})
		}
	}
	return samples
}

// Something stops a call inside two others, either of which may recover.
func unwinding() (samples []sample) {
	rescues := []string{
		"", "defer func() { recover() }()", "defer rescue()", "defer s.Rescue()",
		"local := func() { recover() }; defer local()", "defer func() { func() { recover() }() }()",
	}
	calls := []string{"{ $ }", "func() { $ }()", "inner := func() { $ }; inner()", "defer func() { $ }()", "func() { defer func() { $ }() }()"}
	stops := []string{
		"panic(1)", "runtime.Goexit()", "return",
		"d := make(chan int); close(d); close(d)", "d := make(chan int); close(d); d <- 1",
		"var d chan int; close(d)", "_ = make(chan int, 2-n)", "var wg sync.WaitGroup; wg.Done()",
	}
	for i, stop := range stops {
		for _, rescue := range rescues {
			for _, call := range calls {
				for _, layout := range []string{"RESCUE; " + fill(call, "STOP"), fill(call, "RESCUE; STOP"),
					fill(call, "STOP") + "; RESCUE", fill(call, "recover(); STOP")} {
					body := "SEND; " + strings.NewReplacer("RESCUE", rescue, "STOP", "if n > 1 { "+stop+" }").Replace(layout)
					// A step's panic that isn't recovered is a fault, which the judge doesn't look for.
					isFollowed := i < 3 || rescue != "" && !strings.Contains(rescue, "{ func()") && strings.Contains(layout, "RESCUE; ")
					samples = append(samples, sample{body + "; RECEIVE", isFollowed}, sample{"defer func() { RECEIVE }(); " + body, isFollowed})
				}
			}
		}
	}
	return samples
}

// A helper and its caller each have a loop, and one of them may change what bounds it.
func arguments() (samples []sample) {
	for _, each := range []struct{ argument, parameter, theirs, ours string }{
		{"n", "v int", "v", "n"},
		{"xs", "v []int", "v", "xs"},
		{"xs...", "v ...int", "v", "xs"},
		{"grid[0]", "v []int", "v", "grid[0]"},
		{"s", "v *Service", "v.size", "s.size"},
		{"s", "v *Service", "v.inner.jobs", "s.inner.jobs"},
		{"s.inner", "s *Service", "s.jobs", "s.inner.jobs"},
		{"*s", "v Service", "v.size", "s.size"},
		{"*s", "v Service", "v.inner.jobs", "s.inner.jobs"},
		{"own", "own Service", "own.jobs", "own.jobs"},
		{"&own", "v *Service", "v.jobs", "own.jobs"},
	} {
		other := "make([]int, m)"
		if each.ours == "n" || each.ours == "s.size" {
			other = "m"
		}
		for _, helper := range []string{"LOOP", "CHANGE; LOOP", "LOOP; CHANGE", "if m > 1 { CHANGE }; LOOP"} {
			for _, caller := range []string{"CALL; LOOP", "CHANGE; CALL; LOOP", "CALL; CHANGE; LOOP",
				"func() { defer CALL; CHANGE }(); LOOP"} {
				// Each assignment makes a field or an item a new count, even if two give it the same value.
				isSetTwice := strings.ContainsAny(each.ours, ".[") && strings.Count(helper+caller, "CHANGE") == 2
				inside := strings.NewReplacer("CHANGE", each.theirs+" = "+other, "LOOP", "for range "+each.theirs+" { SEND }")
				outside := strings.NewReplacer("CHANGE", each.ours+" = "+other, "LOOP", "for range "+each.ours+" { RECEIVE }",
					"CALL", "HELPER(c, m, "+each.argument+")")
				samples = append(samples, sample{fmt.Sprintf("own := *s; _ = own; %s WHERE func HELPER(c chan int, m int, %s) { %s }",
					outside.Replace(caller), each.parameter, inside.Replace(helper)), !isSetTwice})
			}
		}
	}
	return samples
}

// A helper returns one thing if it has started a worker, and another if it hasn't.
func results() (samples []sample) {
	for _, each := range []struct {
		kind, use      string
		known, unknown []string
	}{
		{"bool", "if v { RECEIVE }", []string{"true", "false"}, []string{"same(true)"}},
		{"int", "for range v { RECEIVE }", []string{"0", "1", "n - n", "n"}, nil},
		{"chan int", "if v != nil { RECEIVE }", []string{"nil", "make(chan int)"}, nil},
		{"error", "if v == nil { RECEIVE }", []string{"nil", "ErrBusy", "&Fault{}"}, []string{"check(m)", "none"}},
	} {
		values := slices.Concat(each.known, each.unknown)
		for _, shape := range []string{
			"(int, KIND) { var none *Fault; _ = none; if n > 1 { return 7, IDLE }; SEND; return 7, BUSY }",
			"(k int, v KIND) { var none *Fault; _ = none; v = IDLE; if n > 1 { return }; SEND; return k, BUSY }",
			"(_ int, v KIND) { var none *Fault; _ = none; if n > 1 { SEND; defer func() { v = BUSY }() }; return 7, IDLE }",
			"(_ int, v KIND) { var none *Fault; _ = none; defer rescue(); v = IDLE; if n > 1 { panic(1) }; SEND; return 7, BUSY }",
		} {
			for _, idle := range values {
				for _, busy := range values {
					body := "_, v := HELPER(c, n, m); " + each.use + " WHERE func HELPERinner(c chan int, n, m int) " + shape +
						"; func HELPER(c chan int, n, m int) (int, KIND) { return HELPERinner(c, n, m) }"
					body = strings.NewReplacer("KIND", each.kind, "IDLE", idle, "BUSY", busy).Replace(body)
					samples = append(samples, sample{body, slices.Contains(each.known, idle) && slices.Contains(each.known, busy)})
				}
			}
		}
	}
	return samples
}
