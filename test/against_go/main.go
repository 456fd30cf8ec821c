// Checks the extraction with Go itself as the judge.
//
// Each sample is the body of a function, in which SEND starts a worker that sends once on an
// unbuffered channel, and RECEIVE receives once. Somebody is stranded unless the two happen equally
// often. So a copy that only counts them is run in real Go, on small inputs.
// After WHERE, a sample may declare functions, whose names begin with HELPER.
package main

import (
	"fmt"
	"os"
	"os/exec"
	"regexp"
	"strings"
)

// The tool has to find a fault wherever Go has one. If the model follows all that a sample does, it
// also has to pass that sample wherever Go has none.
type sample struct {
	body       string
	isFollowed bool
}

const parameters = `n, m int, xs []int, grid [][]int, s, t *Service, p *int, word string`

// The tool sees these.
const declarations = `
import "errors"
import "runtime"
import "sync"
var ErrBusy = errors.New("busy")
type Fault struct{}
func (*Fault) Error() string { return "" }
type Service struct { jobs []int; size int; inner *Service }
func (s *Service) Size() int { return s.size }
func (s *Service) Next() []int { if s.size == 0 { return nil }; s.size--; return s.jobs }
type List []int
func (list *List) Push() { *list = append(*list, 1) }
func rescue() { recover() }
func (*Service) Rescue() { recover() }
func same[T any](value T) T { return value }
`

// It doesn't see these.
const judge = `
var balance int

func (list *List) PushElsewhere() { list.Push() }

func check(n int) error { if n > 1 { return ErrBusy }; return nil }

func service(n int) *Service {
	return &Service{make([]int, n), n, &Service{jobs: make([]int, n)}}
}

func strands(f func(` + parameters + `), n, m int) bool {
	balance = 0
	result := make(chan bool)
	go func() {
		defer func() { result <- recover() == nil && balance != 0 }()
		size, grid := n, [][]int{make([]int, n), make([]int, m)}
		f(n, m, make([]int, n), grid, service(n), service(m), &size, []string{"a", "é", "abc"}[n-1])
	}()
	return <-result
}

func main() {
	for _, f := range all {
		found := false
		for i := range 9 {
			found = found || strands(f, i/3+1, i%3+1)
		}
		println(found)
	}
}
`

func write(name string, samples []sample, opening, send, receive, ending string) {
	var source, names strings.Builder
	source.WriteString("package main" + declarations)
	words := strings.NewReplacer("SEND", send, "RECEIVE", receive)
	for i, each := range samples {
		text := strings.ReplaceAll(words.Replace(each.body), "HELPER", fmt.Sprint("h", i))
		body, helpers, _ := strings.Cut(text, "WHERE")
		fmt.Fprintf(&source, "func f%d(%s) { %s; %s }\n%s\n", i, parameters, opening, body, helpers)
		fmt.Fprintf(&names, "f%d, ", i)
	}
	fmt.Fprintf(&source, "var all = []func(%s){%s}\n%s", parameters, &names, ending)
	if err := os.WriteFile(name, []byte(source.String()), 0o666); err != nil {
		panic(err)
	}
}

// answers runs a command, which has to print the pattern once for each sample.
func answers(count int, pattern string, command ...string) [][]string {
	output, err := exec.Command(command[0], command[1:]...).CombinedOutput()
	found := regexp.MustCompile(pattern).FindAllStringSubmatch(string(output), -1)
	if len(found) != count {
		panic(fmt.Sprintf("%v gave %d answers of %d (%v):\n%s", command, len(found), count, err, output))
	}
	return found
}

func main() {
	samples := allSamples()
	write("counted.go", samples, "var c chan int; _ = c", "balance++", "balance--", judge)
	write("checked.go", samples, "c := make(chan int)", "go func() { c <- 1 }()", "<-c", "")
	truths := answers(len(samples), `(?m)^(true|false)$`, "go", "run", "counted.go")
	verdicts := answers(len(samples), `(?m)^checked.go:\d+: f\d+: (.*)`, os.Getenv("PROGRAM"), "checked.go")

	wrong := 0
	for i, each := range samples {
		expected := ""
		if truths[i][1] == "true" {
			expected = "can (strand|wait)"
		} else if each.isFollowed {
			expected = "nobody is stranded"
		}
		if !regexp.MustCompile("^" + expected).MatchString(verdicts[i][1]) {
			fmt.Printf("%s\n  expected %q, but got %q\n", each.body, expected, verdicts[i][1])
			wrong++
		}
	}
	fmt.Printf("%d of %d verdicts are wrong\n", wrong, len(samples))
	if wrong > 0 {
		os.Exit(1)
	}
}
