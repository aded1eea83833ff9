; Every core keeps asking core 0 for a reply, so its queue stays long.

handler ask
  send r0, reply
  end
handler reply
  send r5, ask
  end
