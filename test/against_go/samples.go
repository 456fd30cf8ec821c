package main

import (
	"fmt"
	"slices"
	"strings"
)

func allSamples() []sample {
	return slices.Concat(changedCounts(), openLoops())
}

// fill puts a piece of code in place of each $.
func fill(around, piece string) string { return strings.ReplaceAll(around, "$", piece) }

// Two loops have the same bound, as it's written, and something happens between them.
func changedCounts() (samples []sample) {
	bounds := []string{
		"n", "xs", "n|1", "*p", "same(n)", "grid[i]", "len(grid[0])",
		"s.jobs", "s.size", "s.Size()", "s.inner.jobs", "(*s).size", "same(s).jobs",
	}
	harmless := []string{
		"$", "t = s; m++; $", "same(s); same(n); $", "defer func() { $ }()",
		"{ s, n, i := s, n, i; _, _, _ = s, n, i; $ }", "func(s *Service, n, i int) { $ }(s, n, i)",
	}
	changes := []string{
		"s = t; $", "*s = *t; $", "s.jobs, s.inner = t.jobs, t; $", "if m > 1 { s = t }; $",
		"n = m; $", "i++; $", "*p = m; $", "p = &m; $", "grid[0] = grid[1]; $", "grid = grid[1:]; $",
		"xs = grid[1]; $", "*same(&s) = t; $", "defer func() { $ }(); s, n = t, m",
		"{ s, n, i := t, m, 1; _, _, _ = s, n, i; $ }", "func(s *Service, n, i int) { $ }(t, m, 1)",
		"for _, s := range []*Service{t} { _ = s; $ }",
	}
	for _, bound := range bounds {
		for _, between := range slices.Concat(harmless, changes) {
			if bound == "same(s).jobs" && strings.HasPrefix(between, "s.jobs") {
				continue // It's changed under another name, which is an open question in NOTES.md.
			}
			rest := fill(between, "for range "+bound+" { RECEIVE }")
			body := fmt.Sprintf("i := 0; _ = i; for range %s { SEND }; %s", bound, rest)
			samples = append(samples, sample{body, slices.Contains(harmless, between)})
		}
	}

	// Each walks through a list's items, which both loops call by the same name.
	for _, walk := range []string{
		"for _, item := range %[1]s { for range item.jobs { %[2]s } }",
		"for i := range %[1]s { for range %[1]s[i].jobs { %[2]s } }",
		"for i := 0; i < len(%[1]s); i++ { item := %[1]s[i]; for range item.jobs { %[2]s } }",
	} {
		for _, second := range []string{"one", "other"} {
			loops := fmt.Sprintf(walk, "one", "SEND") + "; " + fmt.Sprintf(walk, second, "RECEIVE")
			samples = append(samples, sample{"one, other := []*Service{s}, []*Service{t}; _ = other; " + loops, true})
		}
	}
	return samples
}

// A loop ends when something runs out, whose size is also a count.
func openLoops() (samples []sample) {
	ends := []string{"len(b) == 0", "len(b) < 1", "b == nil", "len(b)-1 < 0", "len(b) != n", "s.Size() == 0", "s.size < 1"}
	loops := []string{
		"for { b := s.Next(); WORK; if $ { break } }",
		"for { b := s.Next(); WORK; if $ && m > 0 { break } }",
		"for i := 0; ; i++ { b := s.Next(); WORK; if $ { break } }",
		"for more := true; more; { b := s.Next(); WORK; more = !($) }",
		"for { b := s.Next(); WORK; switch { case $: goto out } }; out: _ = 0",
		"again: b := s.Next(); WORK; if !($) { goto again }",
		"var b []int; again: b = s.Next(); WORK; if !($) { goto again }",
	}
	whole := []string{
		"for s.Size() > 0 { b := s.Next(); WORK }",
		"for len(xs) > 0 { b := s.Next(); WORK; xs = b }",
	}
	for _, loop := range loops {
		for _, end := range ends {
			whole = append(whole, fill(loop, end))
		}
	}
	for _, loop := range whole {
		loop = strings.ReplaceAll(loop, "WORK", "for range len(b) + s.Size() + s.size { SEND; RECEIVE }")
		for _, around := range []string{"$; SEND", "SEND; $; RECEIVE"} {
			samples = append(samples, sample{fill(around, loop), true})
		}
	}
	return samples
}
