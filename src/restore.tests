// What the desk does once it has been restored from a backup, and knows less than the antenna.
import server/scenarios
import ./desk { Antenna, back_up, log_in, queue, restore, with_server }

with scenarios

test "a restored desk doesn't repeat a command that was acknowledged after the backup" {
  with_server(() => {
    admin = log_in("admin")
    var antenna = Antenna(admin)
    id = queue(admin, "DEPLOY")
    backup = back_up()
    expect antenna.counters() == [0] and antenna.last_batch == 1
    expect antenna.acknowledge([0]).json_at("applied") == "[0]"

    restore(backup)
    refusal = antenna.fetch()
    expect refusal.status() == 409 and refusal.contains("halted")
    expect admin.get("/commands/{id}").text_at("state") == "queued"
    expect admin.get("/commands/{id}/sends").int_at("sends.size") == 0
  })
}
