test "the demo prints the table that README.md has" {
  expect main() == 0
  expect Console.print.calls.map(call => call.args.t) == [
    """
      workload                        entries  wakeups  needless  moved  recovered
      mutex, 1 thread                       0        0         0      0          0
      mutex, 16 threads                  3337     1573       369      0          0
      mutex, 16 owners who die             16       15         0      0         16
      barrier, 16 threads                1395     1275         0      0          0
      16 jobs, notify_all by wake        7782     4207      1786      0          0
      16 jobs, notify_all by requeue     5704     2638       225   1598          0
      1 job, notify_all by wake          5355     3190      3061      0          0
      1 job, notify_all by requeue       3327     1613      1484   1598          0
      1 job, notify_one by wake           406      191        62      0          0
      1 job, notify_one by requeue        361      130         1    115          0
      1 write in 20, rwlock              1365     1133        56      0          0
      1 write in 20, mutex               3297     1595       202      0          0
      """,
  ]
}
