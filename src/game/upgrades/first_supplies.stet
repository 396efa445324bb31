// This is only for the replay in first_game.stet. It's here since no other module can build
// Supplies.
part of supplies

// Supplies that lie as they once did.
internal fn Supplies.laid_out(caches: [Stock], packs: [Stock]) -> Supplies {
  require caches.size == 4, packs.all(pack => pack.kg() <= max_load_kg)

  brought = Stock {
    food: caches.sum(it => it.food) + packs.sum(it => it.food),
    fuel: caches.sum(it => it.fuel) + packs.sum(it => it.fuel),
    batteries: caches.sum(it => it.batteries) + packs.sum(it => it.batteries),
  }

  Supplies { brought, used: Stock {}, caches, packs }
}
