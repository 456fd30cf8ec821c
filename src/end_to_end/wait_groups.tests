// Wait groups that the function doesn't make.
import server/scenarios { CommandResult }
import /src/main { run_on }

with scenarios

test "a pool that waits for its field's wait group before it receives is stuck" {
  source = `
    package p

    import "sync"

    type Pool struct{ wg sync.WaitGroup }

    func (p *Pool) run(jobs []int) {
      out := make(chan int)
      for _, j := range jobs {
        p.wg.Add(1)
        go func() { defer p.wg.Done(); out <- j }()
      }
      p.wg.Wait()
      for range jobs {
        <-out
      }
    }
    `
  stdout = """
    stuck.go:7: Pool.run: can strand a worker, with len(jobs) = 1
        1. line 8: Pool.run makes `out` with no buffer
        2. line 10: Pool.run adds 1 to `p.wg`
        3. line 11: Pool.run starts worker 1
      stranded: Pool.run waits forever at line 13 for `p.wg`
      stranded: worker 1 waits forever at line 11 to send on `out`
      remedy: give `out`, made at line 8, a buffer of len(jobs)
      rechecked: nobody is stranded then, with len(jobs) from 1 to 3
    1 function: 1 with a fault.

    """
  expect run_on("stuck.go", source) == CommandResult { exit_code: 1, stdout }
}

test "a wait group in a field or a parameter is followed" {
  source = `
    package p

    import "sync"

    // Server is declared in another file.
    func (s *Server) run(jobs []int) {
      out := make(chan int)
      for _, j := range jobs {
        s.wg.Add(1)
        go s.work(j, out)
      }
      go func() { s.wg.Wait(); close(out) }()
      for range out {
      }
    }

    func (srv *Server) work(j int, out chan int) {
      defer srv.wg.Done()
      out <- srv.resize(j)
    }

    func given(wg *sync.WaitGroup, jobs []int) {
      out := make(chan int)
      for _, j := range jobs {
        wg.Go(func() { out <- j })
      }
      go func() { wg.Wait(); close(out) }()
      for range out {
      }
    }
    `
  stdout = """
    sound.go:6: Server.run: nobody is stranded on `out`, with len(jobs) from 1 to 3
    sound.go:22: given: nobody is stranded on `out`, with len(jobs) from 1 to 3
    2 functions: 2 with no fault found.

    """
  expect run_on("sound.go", source) == CommandResult { stdout }
}

test "a wait group that's only waited for is named as shared" {
  source = `
    package p

    import "sync"

    type Pool struct{ wg sync.WaitGroup }

    func (p *Pool) stop() {
      done := make(chan int)
      go func() { p.wg.Wait(); close(done) }()
      <-done
    }

    func (p *Pool) one() {
      defer p.wg.Done()
      c := make(chan int)
      go func() { c <- 1 }()
      <-c
    }
    `
  stdout = """
    shared.go:7: Pool.stop: nobody is stranded on `done`
      unchecked: wait group `p.wg`, waited for at line 9, is shared
    shared.go:13: Pool.one: nobody is stranded on `c`
    2 functions: 2 with no fault found.

    """
  expect run_on("shared.go", source) == CommandResult { stdout }
}
