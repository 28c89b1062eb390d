// README.md's examples.
import server/scenarios { run_command, write_file }
import ../main { saved_owners, with_tool }

const world_plan: [u8] = embed "../../examples/world.plan"

test "README.md's example" with scenarios {
  with_tool(() => {
    write_file("world.plan", world_plan)
    expect run_command("world.plan world.table").exit_code == 0
    write_file("world.plan", world_plan.replace("cap 45%", "drained"))
    expect run_command("world.plan world.table").stdout.ends_with("""
      Changing owner: 400 buckets (40%)
        us-east -> us-west: 100 buckets (0-99)
        us-east -> overflow: 300 buckets (100-399)

      The table is saved.

      """)
  })
}

test "a kept bucket stays put while README.md's example is varied" with scenarios {
  with_tool(() => {
    write_file("plan", world_plan)
    expect run_command("plan live").exit_code == 0
    for weight in ["0.9", "1", "0.95", "1.1", "0.8"] {
      varied = world_plan.replace("1 us-west", "{weight} us-west")
      write_file("plan", concat(["keep 599\n", varied]))
      expect run_command("plan live").stdout.contains("Changing owner")
      expect saved_owners("live")[599] == "us-west"
    }
  })
}
