import system { FakeLog, FakeStdout }

test "the demo prints its answers" {
  var stdout = FakeStdout.new()
  code = with Console = edit stdout, Log = FakeLog.new() { main() }
  expect code == 0
  expect stdout.out.utf8_lossy() == """
    Tilings of a 3 by 100 board: 31208688988045323113527764971
    The even boards alone have weights [4, -1] and first terms [1, 3], over fractions
    F(0)^2 + ... + F(n)^2 = F(n) F(n + 1): true for every n
    F(2n + 1) = F(n)^2 + F(n + 1)^2: true for every n
    regions(n) = 2^n: false at n = 5, where 31 isn't 32
    The chance of no two heads in a row in 20 tosses: 17711/1048576
    Ways to make 200 from eight kinds of coin: 73682
    What's owed on the loan, month by month: [1000, 910, 8191/10]
    F(10^100) modulo 1,000,000,007: 175077019
    The last nine digits of F(10^100): 560546875

    """
}
